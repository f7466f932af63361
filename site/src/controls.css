.pad {
  position: absolute;
  bottom: max(1.25rem, env(safe-area-inset-bottom));
  display: grid;
  place-items: center;
  align-content: center;
  gap: 0.2rem;
  width: 8.5rem;
  height: 6.5rem;
  border: 1px solid #ffffff30;
  border-radius: 1.25rem;
  background: var(--glass);
  font-size: 0.85rem;
  font-weight: 600;
  touch-action: none;
  user-select: none;
  -webkit-user-select: none;
}

.pad :global(svg) { width: 2.4rem; height: 2.4rem }
.pad[aria-pressed="true"] { background: var(--gold); color: #1b1400 }
.back { left: 1.25rem }
.forward { right: 1.25rem }

@media (max-width: 700px) and (orientation: portrait) {
  .pad { width: calc(50% - 1.1rem); height: 5.5rem; bottom: 0.75rem }
  .back { left: 0.75rem }
  .forward { right: 0.75rem }
}

@media (max-height: 500px) {
  .pad { width: 7rem; height: 5rem; bottom: 0.75rem }
}
