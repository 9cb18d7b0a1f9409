.legend { display: flex; flex-wrap: wrap; align-items: center; gap: 0.4rem; font-size: 0.8rem; color: var(--muted-foreground) }
.legend > :not(.tag) { display: flex; align-items: center; gap: 0.4rem; margin-inline-end: 0.8rem }

.box {
  display: flex;
  flex-direction: column;
  gap: 0.6rem;
  min-width: 0;
  padding: 0.7rem;
  border: 1px solid var(--border);
  border-radius: 0.75rem;
  /* The tint is translucent, so it deepens with each level. */
  background: light-dark(#b89a5a14, #ffffff08);
}

.box.leaf { background: var(--background); box-shadow: 0 1px 2px #0000000d }
.box > header { display: flex; flex-wrap: wrap; align-items: center; gap: 0.3rem 0.7rem }
.title { width: auto; font: 700 1.05rem var(--font-heading); overflow-wrap: anywhere }
.title:hover { text-decoration: underline }
.boxes { display: flex; flex-wrap: wrap; gap: 0.6rem }
.squares { display: flex; flex-wrap: wrap; align-items: center; gap: 0.25rem }
.square { width: 1.25rem; height: 1.25rem; min-height: 0; border-radius: 0.3rem; background: var(--good) }
.legend .square { width: 0.9rem; height: 0.9rem }

.crowding {
  display: flex;
  align-items: center;
  align-self: start;
  gap: 0.4rem;
  width: auto;
  padding: 0.2rem 0.7rem;
  border-radius: 1rem;
  font-size: 0.85rem;
  font-weight: 600;
  color: light-dark(#22629f, #7db7f0);
  background: color-mix(in srgb, currentColor 13%, var(--background));
}

.crowding:hover { background: color-mix(in srgb, currentColor 22%, var(--background)) }

/* A hollow square tells a gap apart by more than its color. */
.square.incomplete {
  border: 3px solid var(--gap-color);
  background: color-mix(in srgb, var(--gap-color) 15%, var(--background));
}

@media (max-width: 52rem) {
  .box { padding: 0.5rem }
}
