p, h3 { margin: 0 }
h3 { font: 600 1.1rem var(--font-sans); letter-spacing: 0 }
.piece { font-weight: 400 }

.whole {
  --highlight: var(--marker-faint);
  display: flex;
  align-items: baseline;
  gap: 0.75rem;
  max-width: 100%;
  margin-bottom: 0.5rem;
  font-size: clamp(0.9rem, 3vw, 1.2rem);
}

.whole small { flex: none; font-size: 0.85rem; color: var(--muted-foreground) }

.found { display: grid; grid-template-columns: minmax(0, 1fr); gap: 0.6rem }
.mistake :global(.formula) { color: var(--wrong) }

.solved h3 { font-size: 0.85rem; color: var(--muted-foreground) }
.solved :global(.slope) { color: var(--right) }
ul { display: flex; flex-wrap: wrap; gap: 0 2.5rem; margin: 0; padding: 0; list-style: none }
li { min-width: 0; margin: 0; font-size: 1.1rem }
