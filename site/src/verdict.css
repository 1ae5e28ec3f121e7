.verdict {
  --tone: var(--fits);
  display: flex;
  gap: 0.5rem;
  align-items: center;
  max-width: none;
  margin: 0;
  padding: 0.5rem 1rem;
  border-bottom: 1px solid color-mix(in srgb, var(--tone) 30%, var(--sheet));
  background: color-mix(in srgb, var(--tone) 10%, var(--sheet));
  font-size: 0.93rem;
}

.at-risk { --tone: var(--risk); background: light-dark(#fdf5d3, #38351f) }
.impossible { --tone: var(--conflict) }
b, .verdict :global(svg) { flex: none; color: var(--tone) }
button { flex: none; max-width: 30%; height: auto; margin-left: auto; white-space: normal }
