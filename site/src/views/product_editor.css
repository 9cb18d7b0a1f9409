.values { display: grid; grid-template-columns: repeat(2, minmax(0, 1fr)); gap: 0.75rem }
.needed { color: light-dark(#9a5504, #f0b05c); font-weight: 600 }
.set-aside { display: grid; gap: 0.25rem; padding: 0.75rem 1rem; border-radius: 0.6rem; background: var(--paper) }
.path { display: block; font-weight: 400 }
