.number-field { position: relative; display: grid; grid-template-columns: 1fr 7rem; align-items: center; gap: 0.25rem 0.5rem }
.number-field > span { grid-column: auto }
.input { background: var(--sheet) }
.muted { flex: none; width: 1.3em }
input { min-width: 0; text-align: end; font-variant-numeric: tabular-nums }

/* The message floats. If it took up room, the page would shift under a click as it went. */
small {
  position: absolute;
  z-index: 2;
  inset: calc(100% + 0.2rem) 0 auto auto;
  padding: 0.3rem 0.6rem;
  border: 1px solid var(--destructive);
  border-radius: 0.4rem;
  background: var(--destructive-soft);
  color: var(--destructive);
  pointer-events: none;
}
