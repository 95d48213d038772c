.tally { display: inline-flex; align-items: center; gap: 0.5rem }
.track { width: 7rem }
.track span { display: block; min-width: 2px; height: 0.6rem; border-radius: 2px; background: var(--empty) }

/* Beside the entries on a small laptop, there's only room for every column if the words wrap. */
#sizes :global(thead th), .gain { white-space: normal }

@media (max-width: 72rem) {
  .track { width: 4rem }
}
