@import "stet/look";

@palette { color: #14688f; gray: warm }

/* Each color has one meaning, wherever it's used. */
:root {
  --font-heading: "Iowan Old Style", "Palatino Linotype", Palatino, Georgia, "Liberation Serif", serif;
  --paper: light-dark(#f7f2e8, #15181b);
  --sheet: light-dark(#fffdf8, #1d2126);
  --water: light-dark(#2b86b3, #3f9bc9);
  --water-pale: light-dark(#a9d3e6, #27556e);
  --spill: light-dark(#12886c, #55d1ae);
  --empty: light-dark(#c93c1b, #ff7d5a);
  --drought: light-dark(#97620a, #e9b653);
  --drought-pale: light-dark(#f2b73f40, #e9b65326);
  --rain: light-dark(#5b6f86, #93a7bd);
  --holiday: light-dark(#b79bd6, #8468a8);
  --gap: light-dark(#33302b, #e4e0d8);
  --tap: light-dark(#0a2436, #f1f8fc);
  --plastic: light-dark(#272d33, #aab4bd);
}

body { background: var(--paper) }
h1, h2 { font-family: var(--font-heading) }
h1, h2, h3, p { margin: 0 }

.page { max-width: 92rem; margin-inline: auto; padding: 1rem clamp(0.75rem, 2.5vw, 2rem) 3rem }

.masthead {
  display: flex;
  flex-wrap: wrap;
  align-items: center;
  gap: 0.25rem 1rem;
  padding-bottom: 0.75rem;
  margin-bottom: 1.25rem;
  border-bottom: 1px solid var(--border);
}

.masthead h1 { display: flex; align-items: center; gap: 0.5rem; font-size: 1.45rem }
.masthead h1 svg { color: var(--water) }
.masthead p { color: var(--muted-foreground) }

main { display: grid; grid-template-columns: minmax(0, 1fr); gap: 1.25rem 2rem }

.hint { color: var(--muted-foreground); font-size: 0.85rem; line-height: 1.45 }

.caveat { padding-left: 0.6rem; border-left: 3px solid var(--drought); color: var(--muted-foreground) }
.from-empty { display: block; margin-top: 0.2rem; color: var(--drought); font-weight: 500 }

.entries {
  display: grid;
  grid-template-columns: repeat(auto-fill, minmax(min(16rem, 100%), 1fr));
  gap: 1.25rem 2rem;
  align-content: start;
}

.entries section { display: grid; gap: 0.5rem; align-content: start }
.entries h2 { display: flex; align-items: center; gap: 0.45rem; font-size: 1.1rem }
.entries .small:not(.ghost) { background-color: var(--sheet); box-shadow: inset 0 0 0 1px var(--input) }
.entries h2 svg { color: var(--water) }

@media screen and (min-width: 64rem) {
  main { grid-template-columns: 19rem minmax(0, 1fr); column-gap: 1.5rem }
  .to-household { display: none }

  /* The entries stay in sight, so that any figure can be watched as they change. */
  .entries {
    grid-area: 1 / 1 / 4;
    align-self: start;
    position: sticky;
    top: 0;
    max-height: 100dvh;
    padding: 0.5rem 0.5rem 1rem 0.2rem;
    overflow-y: auto;
    scrollbar-width: thin;
  }
}

.evidence { display: grid; grid-template-columns: minmax(0, 1fr); gap: 1.25rem; align-content: start }

.pair { display: grid; grid-template-columns: repeat(auto-fit, minmax(min(24rem, 100%), 1fr)); gap: 1.25rem }

.sheet {
  display: grid;
  grid-template-columns: minmax(0, 1fr);
  gap: 0.75rem;
  align-content: start;
  padding: clamp(0.75rem, 1.6vw, 1.25rem);
  border: 1px solid var(--border);
  border-radius: 0.9rem;
  background: var(--sheet);
  --background: var(--sheet);
}

.segmented { flex-wrap: wrap; max-width: 100% }
.sheet h2 { font-size: 1.4rem; line-height: 1.2 }

.legend { display: flex; flex-wrap: wrap; gap: 0.2rem 1rem; margin: 0; padding: 0; list-style: none }
.legend li { display: flex; align-items: center; gap: 0.35rem; margin: 0; color: var(--muted-foreground); font-size: 0.8rem }
.legend li::before { content: ""; width: 0.9rem; height: 0.55rem; border-radius: 2px; background: var(--key) }
.key-water { --key: var(--water) }
.key-tap { --key: linear-gradient(to top, var(--water) 4px, var(--tap) 0 5.5px, transparent 0) }
.key-spill { --key: var(--spill) }
.key-empty { --key: var(--empty) }
.key-holiday { --key: var(--holiday) }
.key-gap { --key: linear-gradient(to top, var(--gap) 2px, transparent 0), repeating-linear-gradient(135deg, var(--gap) 0 1.5px, transparent 1.5px 4px) }
.key-pale-water { --key: var(--water-pale) }
.key-drought { --key: var(--drought-pale) }

@media print {
  body { background: none; font-size: 12px; print-color-adjust: exact }
  .page { padding: 0 }
  .screen-only { display: none !important }
  main, .evidence { display: block }
  main > *, .evidence > * { margin-bottom: 1rem }
  .sheet, .entries { break-inside: avoid }
  .entries { grid-template-columns: repeat(3, 1fr) }
}
