svg { flex: none; width: var(--tank-width, 3.6rem) }
.inside { fill: var(--sheet) }
.water { fill: var(--water) }
.ribs { stroke: var(--plastic); stroke-opacity: 0.3 }
.lid { fill: var(--plastic); stroke: var(--plastic); stroke-width: 2.5; stroke-linejoin: round }
.wall { fill: none; stroke: var(--plastic); stroke-width: 2.5 }
