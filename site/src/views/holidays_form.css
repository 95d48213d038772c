ul { display: grid; gap: 0.35rem; margin: 0; padding: 0; list-style: none }

li {
  display: grid;
  grid-template-columns: 3fr 4fr auto 3fr 4fr auto;
  align-items: center;
  gap: 0.25rem;
  margin: 0;
}

select {
  width: 100%;
  min-width: 0;
  padding-inline: 0.25rem;
  appearance: none;
  background: var(--sheet);
  text-align: center;
}
