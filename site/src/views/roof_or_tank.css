ul { display: grid; gap: 0.6rem; margin: 0; padding: 0; list-style: none }
li { display: grid; grid-template-columns: 1fr auto; gap: 0.15rem; margin: 0 }
.count { font-weight: 600; font-variant-numeric: tabular-nums }
.track { grid-area: 2 / 1 / auto / -1; height: 0.7rem; border-radius: 3px; background: var(--secondary) }
.track span { display: block; min-width: 2px; height: 100%; border-radius: 3px; background: var(--empty) }
.advice { padding: 0.7rem 0.9rem; border-radius: 0.6rem; background: var(--selected) }
.advice strong { display: block; font-size: 1.05rem }
