.chart { --rain-height: 4.4rem; --lane-height: 5.6rem }
.lanes { display: grid; grid-template-columns: 13rem minmax(0, 1fr); gap: 0 0.6rem }
header { display: flex; flex-wrap: wrap; align-items: center; justify-content: space-between; gap: 0.5rem 1rem }

/* Its width doesn't depend on the dates, so the buttons stay put while the chart is dragged. */
.chart h2 { flex: 1 1 15.5rem; min-width: 0; font-size: 1.05rem; white-space: nowrap }

.readout { color: var(--muted-foreground); font-variant-numeric: tabular-nums }
.readout strong { color: var(--foreground) }
.legend .how { margin-inline-start: auto }
.legend .how::before { display: none }

.cursor {
  position: absolute;
  inset-block: 1.2rem 1.5rem;
  background: color-mix(in srgb, var(--foreground) 12%, transparent);
  box-shadow: 0 0 0 0.5px color-mix(in srgb, var(--foreground) 60%, transparent);
  pointer-events: none;
}

.drought {
  position: absolute;
  z-index: -1;
  inset-block: 0 1.5rem;
  min-width: 2px;
  border-top: 2px solid var(--drought);
  background: var(--drought-pale);
}

.drought span {
  position: absolute;
  left: 0.3rem;
  color: var(--drought);
  font-size: 0.75rem;
  font-weight: 600;
  white-space: nowrap;
}

.drought.is-late span { left: auto; right: 0.3rem }

.gap-hatching, .gap-bars { position: absolute; z-index: -1; width: 100%; fill: var(--gap); stroke: var(--gap) }
.gap-bars { top: calc(var(--rain-height) - 0.4rem + 1px); height: 5px }

.gap-hatching {
  top: 1.2rem;
  height: calc(100% - 2.7rem);
  opacity: 0.55;
  mask-image: repeating-linear-gradient(135deg, black 0 1.5px, transparent 1.5px 6px);
}

/* The outline keeps a single day visible when it's far less than a pixel wide. */
.gap-hatching path, .gap-bars path { stroke-width: 1.2px; vector-effect: non-scaling-stroke }

.axis { position: relative; height: 1.5rem; overflow: hidden; container-type: inline-size }

.axis span {
  position: absolute;
  padding: 0.2rem 0 0 0.25rem;
  border-left: 1px solid var(--input);
  color: var(--muted-foreground);
  font-size: 0.75rem;
  white-space: nowrap;
}

@container (max-width: 34rem) {
  .axis span:nth-child(even) { display: none }
}

.scope { align-self: center; font-size: 0.75rem }

/* On a phone the plots take the whole width, and each label lies in a space above its plot. */
@media (max-width: 40rem) {
  .chart { --rain-height: 5.4rem; --lane-height: 6.6rem; --tank-width: 1.6rem }
  .lanes { grid-template-columns: minmax(0, 1fr) }
  .labels, .lanes > :global(.plots) { grid-area: 1 / 1 }
  .labels { z-index: 1; pointer-events: none }
  .gap-hatching { opacity: 0.3 }
  .scope { order: 1 }
  .readout { min-height: 3.2em }
  .legend .how { margin-inline-start: 0 }
}
