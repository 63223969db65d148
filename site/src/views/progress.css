.progress {
  display: grid;
  grid-template-columns: repeat(4, minmax(0, 1fr));
  align-items: start;
  gap: 1.25rem;
}

dl, footer { grid-column: 1 / -1 }
dl { display: grid; grid-template-columns: repeat(auto-fit, minmax(9rem, 1fr)); gap: 1.25rem; margin: 0 }
dt { font-size: 0.9rem; font-weight: 400; color: var(--muted-foreground) }
dd { margin: 0; font: 600 2.25rem/1.2 var(--font-heading) }

dl > div, section {
  padding: 1rem 1.25rem;
  border: 1px solid var(--border);
  border-radius: 1rem;
  background: var(--card);
}

h2 { margin: 0 0 0.75rem; font-size: 1.15rem }
h2 small { font-size: 0.85rem; font-weight: 400; letter-spacing: 0 }

ol { display: grid; gap: 0.9rem; margin: 0; padding: 0; list-style: none }
li { display: grid; grid-template-columns: 1fr auto; gap: 0.25rem 0.75rem; margin: 0; font-size: 0.95rem }
i { grid-column: 1 / -1; height: 0.5rem; border-radius: 0.25rem; background: var(--marker-deep) }

.history { --background: var(--card); display: grid; grid-template-columns: minmax(0, 1fr); gap: 0.5rem; grid-column: 2 / -1 }
.history h2 { margin: 0 }
.history :global(td) { padding-block: 0.4rem; white-space: normal }
/* A cell would grow to fit its formula, and be cut off with no sign. */
.history { container-type: inline-size }
.history :global(.formula) { max-width: 100cqi }
.outcome { color: var(--wrong) }
.outcome.is-right { color: var(--right) }

footer { display: flex; flex-wrap: wrap; align-items: center; justify-content: space-between }

@media (max-width: 56rem) {
  .progress { grid-template-columns: minmax(0, 1fr) }
  .history { grid-column: auto }
}
