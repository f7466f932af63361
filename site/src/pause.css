/* While a dialog slides in, it would take Mute out of the window's corner. */
.pause { width: 18rem; border: 1px solid #ffffff1f; background: #0b0718; animation: none }
.menu { display: grid; gap: 0.6rem; margin: 0 }
h2 { margin: 0 0 0.3rem; font-size: 1.7rem; font-style: italic; font-weight: 900; text-align: center; text-transform: uppercase }
p { margin: -0.5rem 0 0.3rem; text-align: center; color: var(--quiet) }
button { width: 100%; min-height: 2.6rem }
