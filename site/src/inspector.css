.inspector { display: grid; gap: 1rem; grid-template-columns: 100% }

header { display: grid; grid-template-columns: 1fr auto }
header small { display: flex; gap: 0.3rem; align-items: center; color: var(--kind); font-weight: 600 }
header h2 { grid-area: 2 / 1 / 3 / 3; margin: 0; font: 700 1.55rem/1.2 var(--font-heading); overflow-wrap: anywhere }

.offer {
  display: grid;
  grid-template-columns: 1fr auto;
  align-items: center;
  padding: 0.6rem 0.8rem;
  border-radius: var(--radius);
  background: color-mix(in srgb, var(--kind) 12%, transparent);
}

.offer :is(small, strong) { grid-column: 1 }
.offer strong { font: 700 1.4rem var(--font-heading) }
.offer .both { grid-column: 1 / -1 }
.offer button { grid-area: 1 / 2 / 3 }
p { margin: 0; font-size: 0.88rem }

.safe-offer {
  --tone: var(--risk);
  display: grid;
  margin-top: -0.5rem;
  padding: 0.4rem 0.8rem;
  border: 1.5px solid var(--tone);
  border-radius: var(--radius);
  overflow-wrap: anywhere;
}

.safe-offer.safe { --tone: var(--fits) }
.safe-offer b { color: var(--tone); font: 700 1.2rem var(--font-heading) }
[data-basis="safe"] h3 { color: var(--fits) }

.requirement {
  display: grid;
  grid-template-columns: 100%;
  gap: 0;
  width: 100%;
  margin-bottom: 0.4rem;
  padding: 0.35rem 0.6rem;
  border: 1px solid var(--border);
  border-radius: var(--radius);
  font-size: 0.9rem;
  line-height: 1.35;
  text-align: start;
  overflow-wrap: anywhere;
}

.requirement:hover { background: var(--paper) }
.requirement small { color: var(--muted-foreground) }
.expiry { color: var(--expiry); font-weight: 600; white-space: nowrap }
