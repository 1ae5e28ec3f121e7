.conflict {
  display: grid;
  grid-template-columns: repeat(auto-fit, minmax(15rem, 1fr));
  gap: 1rem 1.5rem;
  align-content: start;
  min-height: 100%;
  padding: 1.1rem 1.2rem;
  background: var(--sheet);
}

.summary { display: grid; grid-template-columns: 100%; gap: 0.6rem; align-content: start; justify-items: start }
p, h2 { margin: 0 }
p { font-size: 0.88rem; line-height: 1.35 }
h2 { font: 700 1.2rem/1.25 var(--font-heading); overflow-wrap: anywhere }

h2 span { white-space: nowrap }

.stamp {
  padding: 0.2rem 0.7rem;
  border: 4px double var(--conflict);
  border-radius: 6px;
  color: var(--conflict);
  font-size: 1.1rem;
  font-weight: 700;
  letter-spacing: 0.05em;
  text-transform: uppercase;
  rotate: -2deg;
}

.repair { display: grid; gap: 0.3rem; justify-items: start }
.repair button { height: auto; white-space: normal; overflow-wrap: anywhere }
.pager { display: flex; gap: 0.6rem; align-items: center }
.conflict :global(li:last-child .day) { color: var(--conflict) }
.about-safety .stamp { border: 2px dashed; font-size: 1rem; letter-spacing: 0; text-transform: none; rotate: none }
