aside {
  display: grid;
  grid-template-columns: 100%;
  gap: 1.2rem;
  align-content: start;
  padding: 1rem;
  overflow-y: auto;
  border-left: 1px solid var(--border);
  outline: none;
  background: var(--sheet);
}

.questions > div {
  margin-top: 0.5rem;
  padding: 0.5rem 0.7rem;
  border-radius: var(--radius);
  background: var(--paper);
  overflow-wrap: anywhere;
}

.basis { margin: 0 0 0.3rem; color: var(--fits); font-size: 0.88rem; font-weight: 600 }
.to-do { margin: 0; padding: 0; list-style: none }
.to-do li { margin: 0 }

.to-do button {
  display: grid;
  grid-template-columns: auto 1fr;
  gap: 0 0.6rem;
  align-items: center;
  width: 100%;
  padding: 0.35rem 0.4rem;
  border-radius: var(--radius);
  line-height: 1.3;
  text-align: start;
  overflow-wrap: anywhere;
}

.to-do button:hover { background: color-mix(in srgb, var(--kind) 10%, transparent) }

.to-do button::before {
  content: "";
  grid-row: 1 / 3;
  width: 0.75rem;
  height: 0.75rem;
  border: 2px solid var(--kind);
  border-radius: 50%;
  background: var(--kind);
}

.to-do .early button::before { background: none }
.to-do small { color: var(--muted-foreground) }

.guide { color: var(--muted-foreground); font-size: 0.86rem; line-height: 1.4 }
.guide p { margin: 0 0 0.6rem }
.guide dl { display: grid; grid-template-columns: auto 1fr; gap: 0.5rem 0.7rem; align-items: start; margin: 0 0 0.6rem }
.guide dd { margin: 0 }

.guide dt {
  margin: 0;
  padding: 1px 7px;
  border: 1px solid var(--border);
  border-radius: 9px;
  color: var(--foreground);
  font-size: 0.8rem;
  font-weight: 400;
  text-align: center;
}

.guide dt.age { color: var(--expiry); font-weight: 600 }

@media screen and (max-width: 860px) {
  aside { border-top: 1px solid var(--border); border-left: 0 }

  aside.open {
    position: sticky;
    bottom: 0;
    z-index: 5;
    max-height: 52svh;
    border-radius: 14px 14px 0 0;
    box-shadow: 0 -6px 24px rgb(0 0 0 / 0.25);
  }
}
