footer { display: flex; flex-wrap: wrap; justify-content: end; gap: 0.25rem }

.outcome { display: flex; flex-wrap: wrap; align-items: center; gap: 0.5rem; color: var(--wrong) }
.buttons { display: flex; flex-wrap: wrap; gap: 0.5rem }
.outcome.is-shown { color: inherit }
.outcome.is-right { color: var(--right) }

h2 {
  display: flex;
  align-items: center;
  gap: 0.5rem;
  margin: 0 auto 0 0;
  font-size: 1.5rem;
  color: inherit;
}

@media (max-width: 40rem) {
  h2 { font-size: 1.25rem }
}
