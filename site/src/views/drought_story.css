.running-totals { display: grid; grid-template-columns: minmax(0, 1fr) auto; gap: 0.3rem; height: 11rem }
svg { width: 100%; height: 11rem; overflow: visible }
path.needed { fill: var(--drought-pale); stroke: var(--drought); stroke-width: 1.5px; vector-effect: non-scaling-stroke }
path.collected { fill: var(--water) }

.bracket {
  display: flex;
  align-items: center;
  padding-inline-start: 0.4rem;
  border-inline-start: 3px solid var(--drought);
  color: var(--drought);
  font-weight: 700;
}

dl { display: flex; flex-wrap: wrap; justify-content: space-between; gap: 0.5rem; margin: 0 }
dl div { display: grid }
dt { color: var(--muted-foreground); font-size: clamp(0.75rem, 3vw, 0.85rem) }
dd { margin: 0; font-size: clamp(1rem, 4.5vw, 1.3rem); font-weight: 600 }
.collected dd { color: var(--primary-text) }
.stored dd { color: var(--drought) }
