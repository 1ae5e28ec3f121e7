.schedule { min-height: 100%; background: var(--sheet) }

.schedule > header {
  position: sticky;
  top: 0;
  z-index: 3;
  display: flex;
  gap: 0 1rem;
  align-items: center;
  justify-content: space-between;
  padding: 0.25rem 1rem;
  background: var(--sheet);
}

.nothing-yet { display: grid; place-content: center; min-height: max(100%, 6rem); max-width: none; margin: 0; background: var(--sheet) }
.form { margin: 0; padding: 0 }
header > :global([role="tablist"]) { flex: none; margin: 0 }

@media screen and (max-width: 600px) {
  .schedule > header { flex-wrap: wrap }
}
