.reasons { display: grid; grid-template-columns: auto 1fr; margin: 0; padding: 0; list-style: none; font-size: 0.88rem }
li { display: grid; grid-column: 1 / -1; grid-template-columns: subgrid; margin: 0 }
.day { min-width: 3.9rem; padding-right: 0.7rem; text-align: end; white-space: nowrap }

li > div { position: relative; padding: 0 0 0.5rem 0.8rem; border-left: 2px solid var(--border); overflow-wrap: anywhere }
li:last-child > div { border-color: transparent }

li > div::before {
  content: "";
  position: absolute;
  top: 0.38rem;
  left: -6px;
  width: 10px;
  height: 10px;
  border-radius: 50%;
  background: var(--wire);
}

li[data-cause="max_age"] > div::before { background: var(--expiry) }
li[data-cause="deadline"] > div::before { background: var(--conflict) }
button.link { color: inherit; font-weight: 600; text-align: start; text-decoration-color: var(--border); white-space: normal }
small { display: block; color: var(--muted-foreground); line-height: 1.35 }
