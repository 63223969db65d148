.sheet {
  border: 1px solid var(--border);
  border-radius: 1rem;
  background: var(--card);
  box-shadow: 0 1px 2px #0000000a, 0 12px 32px -20px #00000040;
  overflow: hidden;
}

.paper {
  container-type: inline-size;
  display: grid;
  grid-template-columns: minmax(0, 1fr);
  justify-items: center;
  padding: 1rem 1.5rem 2rem;
  border-bottom: 1px solid var(--border);
  background: var(--squared-paper);
}

.topic {
  justify-self: start;
  margin: 0 0 0.75rem;
  font-size: 0.85rem;
  font-weight: 600;
  color: var(--primary-text);
}

.faint { --highlight: var(--marker-faint) }

/* A long question shrinks to fit. A character takes a little over half an em. */
.question { font-size: clamp(0.9rem, 100cqi / (3.5 + 0.56 * var(--length)), 2.4rem) }

.given {
  display: flex;
  align-items: baseline;
  gap: 0.75rem;
  max-width: 100%;
  margin: 0.5rem 0 -0.75rem;
  font-size: clamp(1.05rem, 3vw, 1.4rem);
  color: var(--wrong);
}

.given.is-right { color: var(--right) }
.given small { flex: none; font-size: 0.85rem; color: var(--muted-foreground) }

.work { display: grid; grid-template-columns: minmax(0, 1fr); gap: 0.9rem; padding: 1.5rem }

/* Whatever takes the focus brings the question above it into view too. */
.work :global(:is(input, .primary)) { scroll-margin-top: 20rem }

@media (max-width: 40rem) {
  .paper, .work { padding-inline: 1rem }
}
