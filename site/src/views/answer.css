.answer { display: grid; gap: 0.5rem }
h2 { font-size: clamp(1.6rem, 3vw, 2.4rem); line-height: 1.15; font-weight: 500 }
em { color: var(--primary-text); font-style: normal; font-weight: 700 }
.lead, .below-tap, .shown-need, .full-start { font-size: 1.05rem }

.caveats { display: grid; gap: 0.25rem; margin: 0; padding: 0; list-style: none }
.caveats:empty { display: none }
.caveats li { padding-left: 0.6rem; border-left: 3px solid var(--drought); color: var(--muted-foreground) }
