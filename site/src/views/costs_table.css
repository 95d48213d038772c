#costs { display: grid; grid-template-columns: minmax(0, 1fr); gap: 0.5rem; margin-top: 0.5rem }
.step { white-space: normal }
strong { white-space: nowrap }

/* On a phone each row is a card, and the sentence needs its whole width. */
#costs :global(td:last-child):has(.step) { grid-column: 1 / -1; flex-basis: 100% }
