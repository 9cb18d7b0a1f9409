.welcome {
  display: flex;
  flex-wrap: wrap;
  align-items: center;
  gap: 0.5rem 1rem;
  padding: 0.6rem 0.9rem;
  border-radius: 0.75rem;
  background: color-mix(in srgb, var(--good) 13%, var(--background));
}

p { flex: 1 1 16rem }
button { border: 1px solid var(--border); background: var(--background) }
button:hover { border-color: var(--good) }
