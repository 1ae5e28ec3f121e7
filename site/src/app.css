.app { display: grid; grid-template: auto minmax(0, 1fr) / minmax(0, 1fr) 21.5rem; height: 100dvh }
main { display: grid; grid-template: auto minmax(0, 1fr) / 100%; min-width: 0; min-height: 0 }

.schedule { min-height: 100%; background: var(--sheet) }

.schedule > header {
  position: sticky;
  top: 0;
  z-index: 3;
  display: flex;
  gap: 0 1rem;
  align-items: center;
  justify-content: space-between;
  padding: 0.25rem 1rem;
  background: var(--sheet);
}
