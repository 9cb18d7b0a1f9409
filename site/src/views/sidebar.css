.sidebar {
  display: flex;
  flex-direction: column;
  gap: 1rem;
  padding: 1.25rem 0.75rem 1rem;
  border-inline-end: 1px solid var(--border);
  background: var(--paper);
}

.completeness { display: grid; gap: 0.4rem; padding-inline: 0.5rem }
.completeness strong { font: 700 1.7rem var(--font-heading) }
.categories { flex: 1; min-height: 0; border: 0; background: none }

.crowded { display: flex; color: light-dark(#22629f, #7db7f0) }
.hint, .crowd-limit { padding-inline: 0.5rem }
.crowd-limit { display: flex; align-items: center; gap: 0.5rem; font-size: 0.8rem; color: var(--muted-foreground) }
.crowd-limit input { width: 3.75rem; text-align: center }

.count {
  min-width: 1.5rem;
  text-align: end;
  font-size: 0.8rem;
  font-variant-numeric: tabular-nums;
  color: var(--muted-foreground);
}

@media (max-width: 52rem) {
  .sidebar { gap: 0.5rem; padding-top: 0.5rem; border-inline-end: 0 }
  .categories { flex: none; max-height: 11rem }
}
