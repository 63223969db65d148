p, h3 { margin: 0 }
.evidence, .alternative { color: var(--muted-foreground) }

.slip { display: grid; grid-template-columns: minmax(0, 1fr); gap: 0.6rem }
h3 { font: 600 1.1rem var(--font-sans); letter-spacing: 0 }
h3 > .muted, .piece { font-weight: 400 }

.rules {
  display: grid;
  grid-template-columns: repeat(auto-fit, minmax(min(16rem, 100%), 1fr));
  gap: 0.6rem;
}

.faulty, .true {
  padding: 0.6rem 1rem 0.4rem;
  border-radius: var(--radius);
  font-size: 1.15rem;
}

small { display: block; font-size: 0.8rem; font-weight: 600 }
.faulty { background: var(--wrong-faint) }
.faulty small, .faulty :global(.slope) { color: var(--wrong) }
.true { background: var(--right-faint) }
.true small, .true :global(.slope) { color: var(--right) }
