.cards { display: grid; grid-template-columns: repeat(auto-fit, minmax(min(20rem, 100%), 1fr)); gap: 0.75rem }

article {
  display: grid;
  gap: 0.6rem;
  align-content: start;
  padding: 0.8rem 1rem;
  border: 1px solid var(--border);
  border-radius: 0.6rem;
}

h3 { color: var(--muted-foreground); font-size: 0.95rem }
.parts { color: var(--primary-text); font-size: 1.2rem; font-weight: 600; line-height: 1.3 }

dl { display: grid; grid-template-columns: repeat(auto-fill, minmax(8rem, 1fr)); gap: 0.5rem; margin: 0 }
dl div { display: grid }
dt { color: var(--muted-foreground); font-size: 0.8rem }
dd { margin: 0; font-weight: 600; font-variant-numeric: tabular-nums }
.fails { color: var(--empty) }
