.lobby {
  position: absolute;
  top: 50%;
  right: clamp(1rem, 6vw, 8rem);
  translate: 0 -50%;
  display: grid;
  gap: 1.1rem;
  width: min(29rem, 52vw);
  max-height: calc(100% - 1.5rem);
  padding: 1.9rem;
  overflow-y: auto;
}

h1 {
  margin: 0;
  font-size: clamp(2.2rem, 4.2vw, 3.5rem);
  font-style: italic;
  font-weight: 900;
  line-height: 0.95;
  letter-spacing: -0.02em;
  text-transform: uppercase;
  color: var(--gold);
  text-shadow: 0.06em 0.06em 0 #d8246f;
}

h1 small { display: block; margin-bottom: 0.3em; font-size: 0.42em; letter-spacing: 0.12em; color: #fff; text-shadow: none }
p { margin: 0 }
.keys { font-size: 0.85rem; color: var(--quiet) }
.courses { display: grid; gap: 0.5rem }

.course {
  display: grid;
  grid-template-columns: 1fr auto;
  gap: 0.1rem 0.75rem;
  padding: 0.7rem 0.95rem;
  border: 1px solid #ffffff22;
  border-radius: 0.8rem;
  text-align: left;
}

.course:hover { background: #ffffff0d }
.course[aria-pressed="true"] { border-color: var(--gold); background: #ffd84d17 }
.course span { font-size: 0.85rem; color: var(--quiet) }
.tempo, .best { justify-self: end }
.best { display: flex; align-items: center; gap: 0.4rem }

/* This stands under the wheel, or beside it on a narrow phone. */
.build { position: absolute; top: 80%; left: min(32%, 42% - 6rem); translate: -50% 0; min-height: 2.5rem; border: 1px solid var(--gold); background: #0b0718ea }

@media (max-width: 700px) and (orientation: portrait) {
  .build { inset: auto 0.6rem calc(68% + 1.1rem) auto; translate: none; font-size: 0.9rem }
  .lobby { inset: auto 0.6rem 0.6rem; translate: none; width: auto; max-height: 68%; gap: 0.7rem; padding: 1.1rem; font-size: 0.9rem }
  .course { column-gap: 0.3rem; padding: 0.45rem 0.55rem }
}

@media (max-height: 500px) {
  .lobby { right: 0.75rem; gap: 0.45rem; padding: 0.7rem 0.9rem; font-size: 0.85rem; line-height: 1.3 }
  h1 { font-size: 1.4rem }
  h1 small { display: inline; font-size: 1em; letter-spacing: inherit }
  .courses { gap: 0.3rem }
  .course { padding-block: 0.2rem }
}
