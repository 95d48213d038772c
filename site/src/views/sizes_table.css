.tally { display: inline-flex; align-items: center; gap: 0.5rem }
.track { width: 7rem }
.track span { display: block; min-width: 2px; height: 0.6rem; border-radius: 2px; background: var(--empty) }
