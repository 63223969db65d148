.closer { display: grid; grid-template-columns: minmax(0, 1fr); gap: 0.75rem }
p { margin: 0 0 0.5rem }
ol, ul { margin: 0; padding: 0; list-style: none }

li {
  display: flex;
  flex-wrap: wrap;
  align-items: center;
  justify-content: space-between;
  gap: 0 1.5rem;
  margin: 0;
  padding: 0.4rem 0.75rem;
}

li + li { border-top: 1px solid var(--border) }
li > * { min-width: 0 }
li.marked { background: var(--marker-faint) }

.step { font-size: 1.1rem }
.rule, .result { display: flex; flex-wrap: wrap; align-items: center; gap: 0 0.75rem; margin-left: auto }
.rule { font-size: 0.85rem; color: var(--muted-foreground) }
small { display: block; color: var(--muted-foreground) }
b { display: flex; align-items: center; gap: 0.25rem; font-size: 0.85rem; color: var(--foreground) }
