.scoreboard { position: absolute; top: 1rem; left: 1.4rem; display: flex; gap: 1.5rem; margin: 0; text-shadow: 0 1px 6px #000 }
.scoreboard div { min-width: 5.6rem }
dt { font-size: 0.72rem; font-weight: 600; letter-spacing: 0.09em; text-transform: uppercase; color: var(--quiet) }
dd { margin: 0; font-size: 2rem; font-weight: 800; line-height: 1.1; font-variant-numeric: tabular-nums }
dd small { font-size: 0.5em; color: var(--quiet) }
.points { color: var(--gold) }

.map { position: absolute; top: 1.2rem; left: 20rem; width: calc(100% - 28rem); height: 3rem; overflow: visible }
.map path { fill: none; stroke: #ffffffa0; stroke-width: 2; stroke-linejoin: round; vector-effect: non-scaling-stroke }
.map circle { fill: var(--gold) }

.gauge {
  --tone: var(--gold);
  position: absolute;
  translate: -50% -100%;
  width: 14rem;
  padding: 0.4rem 0.6rem 0.35rem;
  border-radius: 0.9rem;
  background: var(--glass);
  pointer-events: none;
}

.gauge:is(.in_the_pocket, .on_the_one, .in_reverse) { --tone: var(--green) }
.gauge.land { --tone: #fff }
.gauge p { margin: 0; font-size: 0.9rem; font-weight: 700; text-align: center; white-space: nowrap; color: var(--tone) }
.gauge svg { display: block; width: 100% }
.gauge circle { fill: #fff; stroke: #0b0718; stroke-width: 1 }
.scale { fill: #ffffff30 }
.pocket { fill: #2fbf77 }
.gauge:is(.get_rolling, .ease_off) .pocket { fill: #77738a }

.countdown {
  position: absolute;
  top: 4.6rem;
  right: 1rem;
  margin: 0;
  padding: 0.2rem 0.8rem;
  border-radius: 1rem;
  background: var(--glass);
  font-weight: 800;
  font-variant-numeric: tabular-nums;
  color: var(--red);
}

.stand-in { position: absolute; right: 1.25rem; bottom: 1.25rem; display: grid; gap: 0.4rem; font-size: 0.85rem; color: var(--quiet) }

.headline { position: absolute; top: 13%; left: 0; right: 0; pointer-events: none }

.headline p {
  margin: 0;
  font-size: clamp(1.6rem, 6.5vmin, 3.4rem);
  font-style: italic;
  font-weight: 900;
  text-align: center;
  text-transform: uppercase;
  color: var(--gold);
  text-shadow: 0.06em 0.06em 0 #d8246f, 0 0 1em #000;
  animation: pop 0.25s cubic-bezier(0.2, 1.6, 0.5, 1);
}

.headline .bad { color: var(--red); text-shadow: 0.06em 0.06em 0 #3a0a1c, 0 0 1em #000 }

@keyframes pop { from { scale: 0.6 } }
@media (prefers-reduced-motion: reduce) { .headline p { animation: none } }

@media (max-width: 700px) {
  .scoreboard { left: 1rem; gap: 0.6rem }
  dd { font-size: 1.6rem }
  .map { top: 4.8rem; left: 1rem; width: calc(100% - 2rem); height: 2rem }
  .countdown { top: 7rem; font-size: 0.85rem; padding-block: 0 }
  .headline { top: 19% }
}

@media (max-height: 500px) and (min-width: 701px) {
  .scoreboard { top: 0.6rem }
  dd { font-size: 1.6rem }
  .map { top: 0.5rem }
}
