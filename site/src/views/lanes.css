/* A label and its plot are in separate columns, and line up by having the same height. */
.rain-label, .rain-plot { height: var(--rain-height) }
.tank-label, .tank-plot { height: var(--lane-height) }

.rain-label { display: grid; align-content: end; padding: 0 0.5rem 0.4rem 0.7rem; line-height: 1.25 }
.rain-label small { color: var(--muted-foreground); font-size: 0.75rem }

.tank-label {
  display: flex;
  align-items: center;
  justify-content: start;
  gap: 0.6rem;
  width: 100%;
  padding: 0 0.5rem;
  border-radius: 0.6rem;
  text-align: start;
}

button.tank-label:hover { background: var(--muted) }
.tank-label[aria-pressed="true"] { background: var(--selected); box-shadow: inset 0 0 0 1.5px var(--water) }
.tank-words { display: grid; line-height: 1.3; white-space: nowrap }
.tank-words strong { font-size: 1.15rem }
.level-now { color: var(--muted-foreground); font-size: 0.8rem; font-variant-numeric: tabular-nums }
.outcome { color: var(--empty); font-size: 0.85rem; font-weight: 600 }
.outcome.is-sufficient { color: var(--success) }

.plan-label, .plan-plot { border-top: 1px dashed var(--input); border-radius: 0 }
.plan-name { display: grid; color: var(--primary-text) }
.plan-name small { color: inherit; font-size: 0.8rem; line-height: 1.1; white-space: normal }

.rain-plot, .tank-plot { display: grid; padding-block: 0.4rem }
.rain-plot { grid-template-rows: minmax(0, 1fr) 4px; gap: 2px; padding-top: 1.3rem }
.tank-plot { grid-template-rows: 4px minmax(0, 1fr) 8px; gap: 1px }
svg { width: 100%; height: 100% }

.rain { fill: var(--rain) }
.holidays { fill: var(--holiday) }
.level { background: color-mix(in srgb, var(--water) 6%, transparent) }
.high { fill: var(--water-pale) }
.low { fill: var(--water) }
.tap { stroke: var(--tap); stroke-width: 1.25px; vector-effect: non-scaling-stroke }
.spills { fill: var(--spill); stroke: var(--spill) }
.empty-runs { fill: var(--empty); stroke: var(--empty) }

/* The outline keeps a single day visible when it's far less than a pixel wide. */
.spills path, .empty-runs path { stroke-width: 0.7px; vector-effect: non-scaling-stroke }

@media (max-width: 40rem) {
  .rain-label { display: flex; align-items: baseline; gap: 0.5rem; padding: 1.2rem 0.3rem 0 }
  .rain-plot { padding-top: 2.4rem }
  .tank-label { height: 2.1rem; margin-bottom: calc(var(--lane-height) - 2.1rem); padding-inline: 0.3rem; gap: 0.4rem; pointer-events: auto }
  .tank-plot { padding-top: 2.25rem }
  .tank-words { flex: 1; display: flex; flex-wrap: wrap; align-items: baseline; gap: 0 0.5rem; line-height: 1.15 }
  .tank-words strong { font-size: 1rem }
  .level-now { margin-inline-start: auto }

  /* The plan's name takes a line of its own. */
  .plan-label { height: 3.2rem }
  .plan-plot { height: calc(var(--lane-height) + 1.1rem); padding-top: 3.35rem }
  .plan-name { display: flex; align-items: baseline; gap: 0.5rem; width: 100% }
}
