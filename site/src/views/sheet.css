.sheet {
  border: 1px solid var(--border);
  border-radius: 1rem;
  background: var(--card);
  box-shadow: 0 1px 2px #0000000a, 0 12px 32px -20px #00000040;
  overflow: hidden;
}

.paper {
  display: grid;
  grid-template-columns: minmax(0, 1fr);
  justify-items: center;
  padding: 2rem 1.5rem;
  border-bottom: 1px solid var(--border);
  background:
    linear-gradient(var(--grid) 1px, transparent 0) -1px -1px / 1.25rem 1.25rem,
    linear-gradient(90deg, var(--grid) 1px, transparent 0) -1px -1px / 1.25rem 1.25rem;
}

.question { font-size: clamp(1.3rem, 4vw, 2.4rem) }
.work { padding: 1.5rem }
