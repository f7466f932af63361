.timeline {
  position: absolute;
  inset: 0.75rem 4.25rem auto 0.75rem;
  display: grid;
  grid-template-columns: auto auto 1fr;
  gap: 0.3rem 0;
  margin: 0;
  padding: 0.8rem 1.1rem 0.5rem;
}

.transport { grid-row: span 2; display: grid; place-content: center; justify-items: center; gap: 0.4rem; margin-right: 1rem }
.transport button { width: 3rem; height: 3rem; border-radius: 50% }
.clock { font-size: 0.8rem; font-variant-numeric: tabular-nums; color: var(--quiet) }

.names { display: grid; grid-template-rows: repeat(var(--lanes), minmax(0, 1fr)); margin: 0; padding: 0; list-style: none }
.names li { display: flex; align-items: center; gap: 0.2rem; margin: 0; font-size: 0.625rem; font-weight: 600; line-height: 1; white-space: nowrap }
.names li::after { content: ""; flex: 1; min-width: 0.3rem; border-top: 1px solid; opacity: 0.4 }

.names, .lanes { height: max(clamp(2.6rem, 13vh, 8rem), var(--lanes) * 0.65rem) }
.lanes { position: relative; border-radius: 0.2rem; cursor: pointer; touch-action: none; user-select: none; -webkit-user-select: none }
.lanes:has(:focus-visible) { outline: 2px solid var(--gold); outline-offset: 3px }
.lanes svg, .lanes input { position: absolute; inset: 0; width: 100%; height: 100%; margin: 0 }
.lanes input { opacity: 0; pointer-events: none }

path { vector-effect: non-scaling-stroke }
.lane { stroke-width: 3 }
.flight { fill: #ffffff22 }
.off-beat { stroke: var(--red); stroke-width: 3 }
.lineup { fill: #2fbf7790 }
.cursor { stroke: #fff; stroke-width: 2 }

.legend { grid-column: span 2; display: flex; gap: 1rem; margin: 0; padding: 0; list-style: none; font-size: 0.75rem; color: var(--quiet); white-space: nowrap }
.legend li { margin: 0 }
.legend li::before { content: ""; display: inline-block; width: 0.7em; height: 0.7em; margin-right: 0.4em; background: var(--swatch) }
.hits { --swatch: linear-gradient(#ff5470 33%, #ffd84d 0 66%, #4dd8ff 0) }
.jumps { --swatch: #ffffff40 }
.misses { --swatch: var(--red) }
.size { --swatch: #2fbf77 }

@media (max-width: 700px) {
  .timeline { padding-inline: 0.7rem }
  .legend { gap: 0.6rem; font-size: 0.7rem }
  .lane { stroke-width: 1.5 }
}

/* On a narrow phone the lanes get the whole width, with the controls under them. */
@media (max-width: 700px) and (orientation: portrait) {
  .timeline { grid-template-columns: auto 1fr }
  .transport { grid-area: 2 / 1 / auto / span 2; justify-self: start; grid-auto-flow: column; align-items: center; margin: 0 }
  .transport button { width: 2.5rem; height: 2.5rem }
  .legend { grid-area: 2 / 2; place-self: center end; display: grid; grid-template-columns: auto auto; gap: 0 0.4rem; font-size: 0.65rem }
}

/* A low window has no room for a line of text in each lane, so the names take turns in two columns. */
@media (max-height: 600px) and (orientation: landscape) {
  .timeline { top: 0.5rem; grid-template-columns: auto auto 1fr auto; padding-block: 0.6rem 0.4rem }
  .transport { grid-row: auto }
  .names, .lanes { height: 5.5rem }
  .crowded li:nth-child(even) { padding-left: 3.8rem }
  .legend { grid-column: auto; flex-direction: column; justify-content: center; gap: 0.1rem; margin-left: 0.8rem }
}
