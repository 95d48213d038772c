select { background-color: var(--sheet) }
.paste { width: min(36rem, 100% - 1.5rem) }
textarea { field-sizing: fixed; width: 100%; height: 10rem; font-family: ui-monospace, monospace }
#paste-preview { display: grid; gap: 0.5rem }
#paste-preview:empty { display: none }
