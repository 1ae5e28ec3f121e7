.masthead {
  display: flex;
  grid-column: 1 / -1;
  gap: 0.4rem 1rem;
  align-items: center;
  padding: 0.5rem 1rem;
  border-bottom: 1px solid var(--border);
  background: var(--sheet);
}

h1 { display: flex; gap: 0.4rem; align-items: center; margin: 0; font-size: 1.3rem; letter-spacing: -0.01em; white-space: nowrap }
h1 :global(svg) { color: var(--expiry) }
.actions { display: flex; gap: 0.25rem; align-items: center; margin-left: auto }

@media screen and (max-width: 860px) {
  .masthead { display: grid; grid-template-columns: minmax(0, 1fr) auto; gap: 0.4rem 0.3rem; justify-items: start; padding-inline: 0.7rem }
  h1 { grid-column: 1 / -1; font-size: 1.15rem }
  .actions { gap: 0 }
}
