.results {
  position: absolute;
  top: max(49%, 24rem);
  right: clamp(0.75rem, 4vw, 6rem);
  translate: 0 -50%;
  display: grid;
  gap: 0.9rem;
  width: min(25rem, 52vw);
  margin: 0;
  padding: 1.4rem;
}

p, h2, dl, dd { margin: 0 }
.kicker, dt { font-size: 0.72rem; font-weight: 600; letter-spacing: 0.09em; text-transform: uppercase; color: var(--quiet) }
.verdict { display: flex; align-items: center; justify-content: space-between; gap: 0.5rem; margin-top: -0.7rem; font-size: 1.3rem }
h2 { font-size: 1.7rem; font-style: italic; font-weight: 900; text-transform: uppercase; color: var(--gold); text-shadow: 0.06em 0.06em 0 #d8246f }
dl { display: grid; grid-template-columns: 1fr 1fr; gap: 0.7rem }
dd { font-size: 1.45rem; font-weight: 800; line-height: 1.15 }
.hint { font-size: 0.85rem; color: var(--quiet) }
.hint[role="alert"] { color: var(--red) }
.hint + .hint { margin-top: -0.5rem }

/* Where the panel is at the foot of the window, the figures take the lean pads' place. So a player
   who's still tapping there presses no button. */
@media (max-width: 700px) and (orientation: portrait), (max-height: 680px) and (orientation: landscape) {
  dl, .hint { order: 1 }
}

@media (max-width: 700px) and (orientation: portrait) {
  .results { inset: auto 0.6rem 0.6rem; translate: none; width: auto; gap: 0.7rem; padding: 1rem }
  dd { font-size: 1.15rem }
}

@media (max-height: 680px) and (orientation: landscape) {
  .results { top: auto; bottom: 0.6rem; translate: none; gap: 0.55rem; padding: 0.5rem 0.9rem 0.9rem; font-size: 0.85rem }
  .verdict { margin-top: -0.5rem }
  h2 { font-size: 1.3rem }
  dl { gap: 0.3rem }
  dd { font-size: 1.05rem }
  .results:has([role="alert"]) { gap: 0.5rem; padding-bottom: 0.4rem }
  .hint { line-height: 1.2 }
}

/* The pads are taller here. */
@media (500px < height <= 680px) and (orientation: landscape) {
  .results { bottom: 2.75rem }
}
