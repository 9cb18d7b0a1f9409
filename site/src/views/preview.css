.fate-carried { --fate: light-dark(#25705b, #63c4a8) }
.fate-converted { --fate: light-dark(#22629f, #7db7f0) }
.fate-returned { --fate: light-dark(#6248b8, #b4a4f5) }
.fate-set_aside { --fate: light-dark(#9a5504, #f0b05c) }
.fate-missing { --fate: light-dark(#b3372c, #f58f84) }

.verdict {
  display: grid;
  gap: 0.4rem;
  padding: 0.75rem 1rem;
  border-radius: 0.6rem;
  background: color-mix(in srgb, var(--good) 13%, var(--background));
}

.verdict.harmful { background: color-mix(in srgb, var(--gap-color) 14%, var(--background)) }
.verdict h3 { display: flex; align-items: center; gap: 0.5rem; font-size: 1.05rem }
.casualties, .mended, .completed { padding-inline-start: 1.6rem }
.casualties, .completed { max-height: 9.75rem; overflow: auto; list-style: none; line-height: 24px }
.curb { font-size: 0.85rem; color: var(--muted-foreground) }

.fates { display: grid; grid-template-columns: repeat(auto-fit, minmax(5.5rem, 1fr)); gap: 0.6rem }
.fates > div { padding-top: 0.35rem; border-top: 3px solid var(--fate) }
.fates dt { font-size: 0.8rem; color: var(--muted-foreground) }
.fates dd { font: 700 1.6rem var(--font-heading); color: var(--fate) }
.fates > .unused { --fate: var(--muted-foreground); border-color: var(--border) }

.field-outcomes { margin: 0; padding: 0; border: 0 }
.field-outcomes summary { display: flex; align-items: center; gap: 0.6rem; padding: 0.2rem 0; cursor: pointer }
.field-outcomes strong { flex: 0 0 7rem; overflow-wrap: anywhere }
.field-outcomes ul { max-height: 17rem; overflow: auto; padding: 0.2rem 0.75rem 0.6rem; font-size: 0.85rem }
.field-outcomes li { display: grid; grid-template-columns: 2fr 3fr 5.5rem; gap: 0.6rem; padding-block: 0.2rem }
.fate { color: var(--fate); text-align: end }
.shares { display: flex; flex: 1; flex-wrap: wrap; gap: 2px }

.shares > span {
  flex-basis: 0;
  padding: 0.2rem 0.5rem;
  border-radius: 0.25rem;
  font-size: 0.8rem;
  font-weight: 400;
  white-space: nowrap;
  color: var(--fate);
  background: color-mix(in srgb, var(--fate) 14%, var(--background));
}
