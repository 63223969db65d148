.lead { margin: 0 0 1.25rem; color: var(--muted-foreground) }

section {
  display: grid;
  grid-template-columns: 21rem minmax(0, 1fr);
  margin-bottom: 1.25rem;
  border: 1px solid var(--border);
  border-radius: 1rem;
  background: var(--card);
  overflow: hidden;
}

.truths {
  display: flex;
  flex-direction: column;
  padding: 1rem 1.25rem;
  background: var(--squared-paper);
  box-shadow: 0 0 0 1px var(--border);
  font-size: 1.1rem;
}

header { display: flex; align-items: center; justify-content: space-between; margin-bottom: 0.5rem }
h2 { margin: 0; font-size: 1.2rem }

ul {
  display: grid;
  grid-template-columns: repeat(auto-fill, minmax(min(20rem, 100%), 1fr));
  align-content: start;
  gap: 1rem 1.5rem;
  margin: 0;
  padding: 1.25rem;
  list-style: none;
}

li { margin: 0 }
h3 { margin: 0; font: 600 0.9rem/1.5 var(--font-sans); letter-spacing: 0 }
.made { margin-left: 0.5rem; padding: 0.1rem 0.5rem; border-radius: 1rem; background: var(--marker); font-size: 0.75rem; white-space: nowrap }
.not { display: inline-flex; align-items: baseline; gap: 0.4rem; margin-left: 0.6rem; color: var(--wrong) }

@media (max-width: 56rem) {
  section { grid-template-columns: minmax(0, 1fr) }
}
