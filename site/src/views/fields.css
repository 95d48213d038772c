.number-field { grid-template-columns: 1fr 6.5rem; align-items: center; font-weight: 400 }
.input { background: var(--sheet) }
input { min-width: 0; text-align: end; font-variant-numeric: tabular-nums }
small { grid-column: 1 / -1; color: var(--destructive) }
