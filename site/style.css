@import "stet/look";

@palette { color: #1f6f5c; gray: warm }

/* This sheet has the frame and what several views share. The rest is beside each view. */
:root {
  --font-heading: "Iowan Old Style", "Palatino Linotype", Charter, Georgia, serif;
  --paper: light-dark(#f7f4ee, #1b1a18);
  --good: light-dark(#3f9079, #4fae93);
  --gap-color: light-dark(#d97a12, #f0a23c);
}

:where(h1, h2, h3, p, ul, dl, dd) { margin: 0 }

.app {
  display: grid;
  grid-template: auto minmax(0, 1fr) / 19rem minmax(0, 1fr);
  height: 100dvh;
}

.top-bar {
  grid-column: 1 / -1;
  display: flex;
  align-items: center;
  gap: 0.4rem;
  padding: 0.55rem 1rem;
  border-bottom: 1px solid var(--border);
}

.top-bar .brand {
  display: flex;
  align-items: center;
  gap: 0.5rem;
  margin-inline-end: auto;
  font: 700 1.25rem var(--font-heading);
  color: var(--primary-text);
}

.catalog-choices { --popover-width: 12rem }
.catalog-choices .stack { gap: 0 }
.catalog-choices button { width: 100%; margin: 0; justify-content: start }

.app > main {
  display: flex;
  flex-direction: column;
  gap: 1rem;
  padding: 1.25rem 1.75rem 4rem;
  overflow: auto;
  position: relative;
}

.app > main > * { flex: none }

.bar { display: flex; height: 0.5rem; border-radius: 1rem; overflow: hidden; background: var(--border) }
.bar .complete { background: var(--good) }
.bar .incomplete { background: var(--gap-color) }

.category-row { display: flex; flex: 1; align-items: center; gap: 0.4rem; min-width: 0 }
.category-row .name { flex: 1; overflow: hidden; text-overflow: ellipsis; white-space: nowrap }

.tags { display: flex; flex-wrap: wrap; align-items: center; gap: 0.3rem }

.tag {
  padding: 0.05rem 0.5rem;
  border: 1px solid transparent;
  border-radius: 0.35rem;
  font-size: 0.8rem;
  color: var(--primary-text);
  background: color-mix(in srgb, var(--good) 15%, var(--background));
  overflow-wrap: anywhere;
}

.tag small { color: inherit; font-size: 0.9em; opacity: 0.8 }
.tag svg { width: 0.75rem; height: 0.75rem; margin-inline-end: 0.25rem; vertical-align: -0.08rem }
.tag.optional { background: none; border: 1px dashed var(--good) }

.tag.narrowed {
  color: light-dark(#5140a0, #c3b8f5);
  background: color-mix(in srgb, #7c68d9 16%, var(--background));
}

small { color: var(--muted-foreground) }
.row { --gap: 0.5rem }
.toasts { --toasts-inset: auto auto 1rem 1rem }
.toasts, .reach { overflow-wrap: anywhere }

/* A dialog hangs from the top, so that its controls stay put as its preview grows. */
dialog.modal { width: min(34rem, 100vw - 1rem); max-width: none; max-height: none; margin: 4dvh auto auto; padding: 0 }
dialog.modal.roomy { width: min(62rem, 100vw - 1rem) }
.modal > form { display: flex; flex-direction: column; gap: 0; max-width: none; max-height: 92dvh }
.modal h2 { padding: 1.1rem 1.4rem 0.6rem; font: 700 1.4rem var(--font-heading); overflow-wrap: anywhere }
.modal-body { display: grid; grid-template-columns: minmax(0, 1fr); grid-auto-rows: max-content; gap: 1rem; padding: 0.5rem 1.4rem 1.2rem; overflow: auto }
.modal > form > footer { justify-content: end; margin: 0; padding: 0.8rem 1.4rem; border-top: 1px solid var(--border) }
.two-panes { display: grid; grid-template-columns: 17rem minmax(0, 1fr); align-items: start; gap: 1.5rem }

@media (max-width: 52rem) {
  .two-panes { grid-template-columns: minmax(0, 1fr) }
  .app { display: block; height: auto }
  [role="tablist"] { gap: 0.6rem }
  [role="tab"] { gap: 0.2rem; font-size: 0.8rem }
  .app > main { padding: 1rem 0.75rem 4rem }

  /* A tall dialog's buttons are at the foot of the screen, so toasts go to the top instead. The
     height, which overrides the widget's own, keeps a long one off a short dialog's buttons. */
  .modal .toasts { --toasts-inset: -0.25rem auto auto 1rem; max-height: 7rem !important; overflow: auto }
}
