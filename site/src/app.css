.page { max-width: 74rem; margin-inline: auto; padding: 1.5rem clamp(0.75rem, 3vw, 2rem) 3rem }

header {
  display: flex;
  flex-wrap: wrap;
  align-items: center;
  justify-content: space-between;
  gap: 0.5rem 2rem;
  margin-bottom: 1.25rem;
}

h1 { margin: 0; font-size: 1.75rem }

mark {
  padding: 0 0.15em;
  background: linear-gradient(transparent 55%, var(--marker) 0 90%, transparent 0);
  color: inherit;
  font-style: italic;
  font-weight: 400;
}

.drill {
  display: grid;
  grid-template-columns: minmax(0, 1fr) 19rem;
  align-items: start;
  gap: 1.75rem;
}

.alert { margin: 0 0 1rem }

.drill[hidden] { display: none }

@media (max-width: 56rem) {
  .drill { grid-template-columns: minmax(0, 1fr) }
}
