.timeline {
  position: absolute;
  inset: 0.75rem 4.25rem auto 0.75rem;
  display: grid;
  grid-template-columns: auto 1fr;
  gap: 0.3rem 1rem;
  margin: 0;
  padding: 0.8rem 1.1rem 0.5rem;
}

.transport { grid-row: span 2; display: grid; place-content: center; justify-items: center; gap: 0.4rem }
.transport button { width: 3rem; height: 3rem; border-radius: 50% }
.clock { font-size: 0.8rem; font-variant-numeric: tabular-nums; color: var(--quiet) }

.lanes { position: relative; height: clamp(2.6rem, 13vh, 8rem); border-radius: 0.2rem }
.lanes:has(:focus-visible) { outline: 2px solid var(--gold); outline-offset: 3px }
.lanes svg, .lanes input { position: absolute; inset: 0; width: 100%; height: 100%; margin: 0 }
.lanes input { opacity: 0; cursor: pointer }

path { vector-effect: non-scaling-stroke }
.lane { stroke-width: 3 }
.flight { fill: #ffffff22 }
.off-beat { stroke: var(--red); stroke-width: 3 }
.lineup { fill: #2fbf7790 }
.cursor { stroke: #fff; stroke-width: 2 }

.legend { display: flex; gap: 1rem; margin: 0; padding: 0; list-style: none; font-size: 0.75rem; color: var(--quiet); white-space: nowrap }
.legend li { margin: 0 }
.legend li::before { content: ""; display: inline-block; width: 0.7em; height: 0.7em; margin-right: 0.4em; background: var(--swatch) }
.hits { --swatch: linear-gradient(#ff5470 33%, #ffd84d 0 66%, #4dd8ff 0) }
.jumps { --swatch: #ffffff40 }
.misses { --swatch: var(--red) }
.size { --swatch: #2fbf77 }

@media (max-width: 700px) {
  .timeline { gap: 0.3rem 0.6rem; padding-inline: 0.7rem }
  .transport { grid-row: auto }
  .legend { grid-column: span 2; gap: 0.6rem; font-size: 0.7rem }
  .lane { stroke-width: 1.5 }
}
