header { display: flex; flex-wrap: wrap; align-items: center; justify-content: space-between; gap: 0.5rem 1rem }
.both { display: flex; flex-wrap: wrap; align-items: start; gap: 1.5rem }
.calendar { flex: 3 1 26rem; display: grid; gap: 2px; min-width: 0 }
.spell-list { flex: 1 1 21rem; display: grid; grid-template-columns: minmax(0, 1fr); gap: 0.5rem; min-width: 0 }

.heading, .year {
  display: grid;
  grid-template-columns: 3.1rem minmax(0, 1fr) 3.7rem 2.5rem;
  align-items: center;
  gap: 0.4rem;
  width: 100%;
  min-height: 0;
  padding: 0;
  border-radius: 2px;
  color: var(--muted-foreground);
  font-size: 0.75rem;
  font-variant-numeric: tabular-nums;
  line-height: 1.1rem;
  text-align: end;
  white-space: nowrap;
}

.year:hover { background: var(--selected); color: var(--foreground) }
.months { display: grid; grid-template-columns: repeat(12, 1fr); text-align: center }
.has-failed { color: var(--empty); font-weight: 700 }

.strip { position: relative; height: 1.1rem; background: color-mix(in srgb, var(--water) 6%, transparent) }
.strip svg { position: absolute; inset: 0; width: 100%; height: 100% }
.water { fill: var(--water-pale) }
.worst { fill: var(--drought-pale) }
.dry { fill: var(--empty) }
.legend { margin-top: 0.5rem }
