.dates-table { margin: 0.4rem 1rem 1rem; font-size: 0.88rem }
.safe { color: var(--fits); font-weight: 600 }
.not-safe { color: var(--risk) }

/* With eight columns, titles and cells would otherwise be cut short. */
.dates-table :global(thead th *) { overflow: visible; white-space: normal; line-height: 1.15 }
.dates-table :global(tbody td) { white-space: normal }
