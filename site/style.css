@import "stet/look";

@palette { color: #ffd84d; gray: cool }

:root {
  --font-size: 16px;
  --radius: 0.7rem;
  --gold: #ffd84d;
  --green: #5cf2a0;
  --red: #ff6b85;
  --quiet: #b9b2d8;
  --glass: #0b0718b8;
}

body { margin: 0; background: #05030b; overflow: hidden }

main {
  position: fixed;
  inset: 0;
  overflow: hidden;
  background: #05030b;
  color: #f4f1ff;
}

canvas { position: absolute; inset: 0; width: 100%; height: 100% }

/* On a phone a panel covers the lower part, so the stage moves up to be seen. */
@media (max-width: 700px) and (orientation: portrait) {
  main:has(.lobby) canvas { translate: 0 -36% }
  main:has(.lobby) .gauge { margin-top: -36dvh }
  main:has(.results) canvas { translate: 0 -6% }
  main:has(.results) .band { display: none }
}

@media (max-height: 680px) {
  main:has(.results) .band { display: none }
}

.panel {
  border: 1px solid #ffffff1f;
  border-radius: 1.25rem;
  background: #0b0718ea;
  box-shadow: 0 1rem 3rem #0008;
}

.corner { position: absolute; top: 1rem; right: 1rem; z-index: 1; display: flex; gap: 0.5rem }
.corner button { background: var(--glass) }

/* In the pause menu, Mute keeps its place beside Pause. */
dialog .corner { position: fixed; translate: calc(-100% - 0.5rem) }
