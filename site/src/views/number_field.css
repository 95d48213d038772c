.number-field { display: grid; grid-template-columns: 1fr 7rem; align-items: center; gap: 0.25rem 0.5rem }
.number-field > span { grid-column: auto }
.input { background: var(--sheet) }
.muted { flex: none; width: 1.3em }
input { min-width: 0; text-align: end; font-variant-numeric: tabular-nums }
small { grid-column: 1 / -1; color: var(--destructive) }
