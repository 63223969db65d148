aside { display: grid; grid-template-columns: minmax(0, 1fr); gap: 1.5rem }
h2 { margin: 0 0 0.4rem; font-size: 1.15rem }
p { margin: 0; font-size: 0.85rem }

.ladder { padding: 1rem; border: 1px solid var(--border); border-radius: 1rem; background: var(--card) }
ol { margin: 0.5rem 0 0; padding: 0; list-style: none }

li {
  --highlight: var(--marker-faint);
  position: relative;
  display: flex;
  align-items: center;
  gap: 0.6rem;
  min-height: 2.75rem;
  margin: 0;
  color: var(--muted-foreground);
}

/* The rail runs behind the knots, from the first to the last. */
li::before { content: ""; position: absolute; inset: 0 auto 0 calc(0.75rem - 1px); border-left: 2px solid var(--border) }
li:first-child::before { top: 50% }
li:last-child::before { bottom: 50% }

.knot {
  position: relative;
  display: grid;
  flex: none;
  place-items: center;
  width: 1.5rem;
  height: 1.5rem;
  border-radius: 50%;
  background: var(--border);
  font-size: 0.8rem;
  font-weight: 600;
}

li[aria-current] { --highlight: var(--marker); color: var(--foreground) }
li[aria-current] .knot { background: var(--primary); color: var(--primary-foreground) }
.climbed .knot { background: var(--right); color: var(--card) }

.picker h2, .picker p { padding-inline: 0.75rem }
.picker p { margin-top: 0.6rem }

button {
  display: flex;
  align-items: center;
  justify-content: space-between;
  width: 100%;
  padding: 0.45rem 0.75rem;
  border-radius: var(--radius);
  font-size: 0.95rem;
}

button:hover { background: var(--grid) }
button[aria-pressed="true"] { background: var(--card); box-shadow: 0 0 0 1px var(--border); font-weight: 600 }

.pips { display: flex; gap: 0.25rem }
i { width: 0.55rem; height: 0.55rem; border: 1px solid var(--input); border-radius: 50%; transition: background 0.4s }
i.lit { border-color: var(--right); background: var(--right) }

@media (forced-colors: active) {
  button[aria-pressed="true"] { background: Highlight }
  i.lit { background: CanvasText }
}
