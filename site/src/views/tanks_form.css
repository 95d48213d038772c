.sizes { display: flex; flex-wrap: wrap; gap: 0.35rem; margin: 0; padding: 0; list-style: none }

.sizes li {
  display: flex;
  align-items: center;
  margin: 0;
  padding-inline: 0.7rem 0.15rem;
  border-radius: 1rem;
  background: color-mix(in srgb, var(--water-pale) 50%, transparent);
}

.sizes button { border-radius: 50% }
form button { align-self: center }
form { display: grid; grid-template-columns: minmax(0, 1fr) auto; align-items: center; gap: 0.4rem }
input, select { background-color: var(--sheet) }
.danger { color: var(--destructive) }
