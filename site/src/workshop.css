.workshop {
  position: absolute;
  inset: 0;
  display: grid;
  grid-template: auto minmax(0, 32rem) / minmax(0, min(28rem, 36%)) minmax(0, 32rem);
  place-content: center;
  gap: 0.5rem 1.5rem;
  margin: 0;
  padding: 1rem;
  overflow: auto;
  background: radial-gradient(at 30% 40%, #261446, #05030b 80%);
}

h2 { grid-column: 1 / -1; margin: 0; line-height: 2.75rem; font-size: 1.7rem; font-style: italic; font-weight: 900; text-transform: uppercase; color: var(--gold); text-shadow: 0.06em 0.06em 0 #d8246f }
p { margin: 0; font-size: 0.85rem; color: var(--quiet) }
p[role="alert"] { color: var(--red) }

.bench { display: grid; grid-template: minmax(0, 1fr) auto / minmax(0, 1fr); gap: 0.4rem }
canvas { position: static; object-fit: contain; mask: radial-gradient(circle closest-side, #000 96%, transparent) }

.tools { display: grid; align-content: center; gap: 0.9rem }
.buttons { display: flex; justify-content: center; gap: 0.4rem }
.buttons button { flex: 1; min-height: 2.5rem; padding-inline: 0.4rem; font-size: 0.9rem }
.buttons [aria-pressed="true"] { background: #ffd84d22; box-shadow: inset 0 0 0 1px var(--gold); color: var(--gold) }
.places { display: grid; grid-template-columns: repeat(4, minmax(0, 1fr)); gap: 0.3rem }

.places :global(.place) {
  display: grid;
  grid-template-columns: 1fr auto;
  align-content: center;
  align-items: center;
  gap: 0;
  width: 100%;
  height: clamp(2.6rem, 7vh, 4rem);
  padding: 0 0.35rem;
  border: 1px solid #ffffff22;
  border-radius: 0.6rem;
  background: none;
  font-size: clamp(0.8rem, 2vmin, 1rem);
  line-height: 1.2;
  text-align: left;
}

.places :global(.place.big) { border-color: #ffffff70; background: #ffffff14 }
.places :global(.place:hover) { border-color: var(--gold) }
.places :global(.place) .name { grid-column: span 2; white-space: nowrap }
/* The drums are in columns, so that all of them show at once in a small window. */
.drums { display: grid; grid-auto-flow: column; grid-template-rows: repeat(var(--rows, 5), auto) }
.drums :global([role=menuitemradio]) { gap: 0.35rem; min-height: 2.2rem; padding: 0 0.4rem; font-size: 0.85rem }
/* A tick at the end of its row would be nearer to the next column's drum than to its own. */
.drums :global([aria-checked=true])::after { margin-inline-start: 0 }
.drums :global([aria-checked=true]) { box-shadow: inset 0 0 0 1px var(--gold); color: var(--gold) }

small { font-size: 0.85em; color: var(--quiet) }
.swatch { flex: none; width: 0.8em; height: 0.8em; border-radius: 50% }
.swatch.bare { border: 1px solid #77719b }
.name.bare { color: #958eb8 }

@media (orientation: portrait) {
  .workshop { grid-template: auto minmax(10rem, 24rem) auto / minmax(0, 30rem); padding: 1rem 0.6rem 0.6rem }
  .tools { gap: 0.5rem }
  h2 { font-size: 1.4rem }
}

@media (max-height: 500px) and (orientation: landscape) {
  .workshop { gap: 0 1rem; padding-bottom: 0.5rem }
  .tools { gap: 0.3rem }
  .places :global(.place) { height: 2.4rem }
  .drums { --rows: 3 }
  h2 { font-size: 1.3rem }
}
