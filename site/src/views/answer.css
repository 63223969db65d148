form { display: grid; gap: 0.5rem; max-width: none; grid-template-columns: minmax(0, 1fr) }

.field { display: flex; align-items: center; gap: 0.75rem }
.equals { font: 1.75rem/1 var(--font-heading); color: var(--muted-foreground) }

input {
  flex: 1;
  min-width: 0;
  height: 3.25rem;
  padding-inline: 1rem;
  font: 1.15rem var(--font-code);
}

input::placeholder { font: 1rem var(--font-sans) }
button { height: 3.25rem; padding-inline: 1.5rem; font-size: 1rem }

#reading {
  display: flex;
  align-items: center;
  gap: 0.75rem;
  min-height: 3.5rem;
  padding-left: 2.2rem;
  font-size: 0.9rem;
}

#reading:has(.preview) > .muted { flex: none }
.preview { font-size: 1.3rem }
code { white-space: nowrap }

.complaint {
  margin: 0;
  padding: 0.75rem 1rem;
  border-radius: var(--radius);
  background: var(--marker-faint);
}

.complaint small { display: block; color: var(--muted-foreground) }

@media (max-width: 40rem) {
  .equals { display: none }
  .field { gap: 0.5rem }
  button { padding-inline: 1rem }
  input { font-size: 1rem; padding-inline: 0.75rem }
  #reading { padding-left: 0 }
}
