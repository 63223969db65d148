section { padding: 1.5rem 1.5rem 0 }

ol {
  display: grid;
  grid-template-columns: repeat(auto-fit, minmax(12rem, 1fr));
  gap: 1rem 2rem;
  margin: 0 0 1.25rem;
  padding: 0;
  list-style: none;
  counter-reset: step;
}

li { margin: 0; counter-increment: step }
h2 { margin: 0 0 0.25rem; font: 600 1.1rem var(--font-heading); letter-spacing: 0 }
h2::before { content: counter(step) ". "; color: var(--primary-text) }
p { margin: 0; font-size: 0.9rem; color: var(--muted-foreground) }
button { font-size: inherit }
