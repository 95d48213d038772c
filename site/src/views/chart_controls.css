.zoom { display: flex; flex-wrap: wrap; align-items: center; gap: 0.5rem }
.drought-button { background: var(--drought-pale); box-shadow: inset 0 0 0 1px var(--drought) }

.plots {
  position: relative;
  isolation: isolate;
  cursor: crosshair;
  touch-action: pan-y;
  user-select: none;
}

.overview { grid-column: -2; width: 100% }

/* The ready-made buttons would float in a corner. */
.zoom > :global(:last-child) { position: static }

@media (max-width: 40rem) {
  .zoom { width: 100%; justify-content: space-between }
  .segmented { order: 1; width: 100% }
  .segmented button { padding-inline: 0.35rem }
}
