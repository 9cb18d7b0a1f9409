.heading { display: flex; flex-wrap: wrap; align-items: end; justify-content: space-between; gap: 0.75rem }
.heading h1 { font-size: 2rem; overflow-wrap: anywhere }
.crumbs { display: flex; flex-wrap: wrap; gap: 0.4rem; margin-bottom: 0.3rem; font-size: 0.875rem; color: var(--muted-foreground) }
