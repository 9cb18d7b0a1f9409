.tint-0 { --tint: #3f9079 }
.tint-1 { --tint: #4c8ccb }
.tint-2 { --tint: #8d78d8 }
.tint-3 { --tint: #d9a13b }
.tint-4 { --tint: #d0708a }

.proposals { display: grid; gap: 0.4rem }

.proposal {
  display: grid;
  grid-template-columns: minmax(0, 1fr) auto;
  gap: 0.3rem;
  padding: 0.5rem 0.7rem 0.65rem;
  border: 1px solid var(--border);
  border-radius: 0.6rem;
  text-align: start;
}

.proposal[aria-pressed="true"] { border-color: var(--good); box-shadow: 0 0 0 1px var(--good) }
.bar { grid-column: 1 / -1; gap: 2px }
.bar > span { background: var(--tint) }

.part {
  display: grid;
  grid-template-columns: minmax(0, 1fr) 6rem;
  align-items: center;
  gap: 0.25rem 0.75rem;
  padding-inline-start: 0.75rem;
  border-inline-start: 4px solid var(--tint);
}

.part small { grid-column: 1 / -1 }
