.chart { --rain-height: 4.4rem; --lane-height: 5.6rem }
.lanes { display: grid; grid-template-columns: 13rem minmax(0, 1fr); gap: 0 0.6rem }
header { display: flex; flex-wrap: wrap; align-items: center; justify-content: space-between; gap: 0.5rem 1rem }
.readout { color: var(--muted-foreground); font-variant-numeric: tabular-nums }
.readout strong { color: var(--foreground) }
.legend .how { margin-inline-start: auto }
.legend .how::before { display: none }

.cursor {
  position: absolute;
  inset-block: 1.2rem 1.5rem;
  background: color-mix(in srgb, var(--foreground) 12%, transparent);
  box-shadow: 0 0 0 0.5px color-mix(in srgb, var(--foreground) 60%, transparent);
  pointer-events: none;
}

.drought {
  position: absolute;
  z-index: -1;
  inset-block: 0 1.5rem;
  min-width: 2px;
  border-top: 2px solid var(--drought);
  background: var(--drought-pale);
}

.drought span {
  position: absolute;
  left: 0.3rem;
  color: var(--drought);
  font-size: 0.75rem;
  font-weight: 600;
  white-space: nowrap;
}

.drought.is-late span { left: auto; right: 0.3rem }

.axis { position: relative; height: 1.5rem; overflow: hidden }

.axis span {
  position: absolute;
  padding: 0.2rem 0 0 0.25rem;
  border-left: 1px solid var(--input);
  color: var(--muted-foreground);
  font-size: 0.75rem;
  white-space: nowrap;
}
.scope { align-self: center; font-size: 0.75rem }
