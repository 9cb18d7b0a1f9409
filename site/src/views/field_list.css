.fields { padding: 0; list-style: none }

.fields > li {
  display: grid;
  grid-template-columns: 9rem minmax(0, 1fr) 10.5rem;
  align-items: center;
  gap: 0.5rem 1rem;
  padding-block: 0.75rem;
  border-top: 1px solid var(--border);
}

.identity { display: grid; overflow-wrap: anywhere }
.buttons { display: grid; grid-template-columns: 1fr 1fr }
.buttons button { justify-content: start }
.steps { display: grid; gap: 0.4rem; margin: 0; padding: 0 }
.steps > li { display: grid; grid-template-columns: 8rem minmax(0, 1fr); align-items: center; gap: 0.5rem }
.source { display: flex; align-items: center; gap: 0.3rem; font-size: 0.85rem; color: var(--muted-foreground) }
del.tag { color: var(--muted-foreground); background: none }
.suggestions { display: grid; gap: 0.5rem; padding: 1rem; border-radius: 0.75rem; background: var(--paper) }
.unclaimed { column-gap: 1.5rem }
.suggested { border: 1px solid var(--border); background: var(--background) }

@media (max-width: 68rem) {
  .fields > li { grid-template-columns: minmax(0, 1fr) auto }
  .steps { grid-area: 2 / 1 / 3 / 3 }
}
