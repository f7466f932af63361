.band {
  position: absolute;
  bottom: 3.1rem;
  left: 50%;
  translate: -50% 0;
  display: grid;
  grid-template-columns: repeat(6, 1fr);
  width: min(78vh, 100% - 22rem);
  margin: 0;
  padding: 0;
  list-style: none;
  background: radial-gradient(closest-side, #05030bd0 70%, transparent);
  pointer-events: none;
}

li { margin: 0; padding: 0 12%; text-align: center; transition: opacity 0.4s, filter 0.4s, translate 0.4s }
li.playing { background: radial-gradient(closest-side, color-mix(in srgb, currentColor 30%, transparent), transparent) }
li:not(.playing) { --pulse: 0; opacity: 0.3; filter: grayscale(1) brightness(0.8); translate: 0 6px }
.name { font-size: 0.72rem; font-weight: 700; letter-spacing: 0.06em; text-transform: uppercase; text-shadow: 0 0 4px #000, 0 0 4px #000 }

.bass { color: #4dd8ff; --skin: #a86b45; --hair: #4b3a66 }
.guitar { color: #ff6b85; --skin: #f2c6a0; --hair: #e8c15a }
.organ { color: #5cf2a0; --skin: #d69a6b; --hair: #7a68c9 }
.horns { color: #7c9bff; --skin: #8a5636; --hair: #f4f1ff; --gear: #ffd84d }
.choir { color: #c77dff; --skin: #c98d62; --hair: #5c3b35 }
.keytar { color: #ffab4d; --skin: #f2b78d; --hair: #4dd8ff }

.recent-beats {
  position: absolute;
  bottom: 0.8rem;
  left: 50%;
  translate: -50% 0;
  display: flex;
  align-items: center;
  gap: 0.8rem;
  padding: 0.25rem 0.9rem;
  border-radius: 1rem;
  background: var(--glass);
  white-space: nowrap;
}

.recent-beats p { min-width: 13.5em; margin: 0; font-size: 0.85rem; color: var(--quiet) }
.marks { display: flex; gap: 0.3rem }
.marks span { width: 0.75rem; height: 0.75rem; border: 2px solid var(--red); border-radius: 50% }
.marks .on_beat { border-color: var(--green); background: var(--green) }
.marks .waiting { border-color: #ffffff30 }

@media (max-width: 700px) and (orientation: portrait) {
  .band { bottom: 9rem; width: calc(100% - 1rem) }
  .name { font-size: 0.6rem; letter-spacing: 0 }
  .recent-beats { bottom: 6.8rem; gap: 0.6rem }
  .recent-beats p { font-size: 0.78rem }
}

@media (max-height: 500px) {
  .band { bottom: 2.2rem; width: min(72vh, 100% - 18rem) }
  .name { display: block; font-size: 0.55rem; letter-spacing: 0 }
  .recent-beats { bottom: 0.2rem }
}
