.zoom { position: relative; display: flex; flex-wrap: wrap; align-items: center; gap: 0.5rem }
.drought-button { border-color: var(--drought); background: var(--drought-pale) }

.plots {
  position: relative;
  isolation: isolate;
  cursor: crosshair;
  touch-action: pan-y;
  user-select: none;
}

.overview { grid-column: -2; width: 100% }
