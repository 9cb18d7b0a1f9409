.old-words { grid-column: 2 / -1 }

.old-word {
  display: inline-flex;
  align-items: center;
  padding-inline-start: 0.5rem;
  border: 1px solid var(--border);
  border-radius: 0.35rem;
  font-size: 0.8rem;
  overflow-wrap: anywhere;
}

.old-word button { display: grid; flex: none; place-items: center; width: 1.5rem; height: 1.5rem; color: var(--muted-foreground) }
.old-word svg { width: 0.8rem; height: 0.8rem }
.leftovers { display: grid; gap: 0.5rem }

@media (max-width: 68rem) {
  .old-words { grid-column: 1 / -1 }
}
