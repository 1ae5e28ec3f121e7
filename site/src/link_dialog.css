.reading { margin: 0; padding: 0.5rem 0.7rem; border-radius: var(--radius); background: var(--paper); overflow-wrap: anywhere }
.remove { margin-right: auto; color: var(--conflict) }
