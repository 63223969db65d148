figure { --pen: var(--wrong); --band: light-dark(#b5cbee, #3b5786); margin: 0 }
figure.is-right { --pen: var(--right) }

svg { display: block; width: 100%; border: 1px solid var(--border); border-radius: var(--radius) }
text { font-size: 10px; fill: var(--muted-foreground); stroke: var(--card); stroke-width: 3; paint-order: stroke }
.grid { stroke: var(--border); stroke-width: 0.6 }
.axis { stroke: var(--input); stroke-width: 0.8 }

/* The derivative is a broad band, so that a right answer can be seen lying along it. */
path { fill: none; stroke-linejoin: round; stroke-linecap: round }
.truth { stroke: var(--band); stroke-width: 7 }
.answer { stroke: var(--pen); stroke-width: 1.4 }
circle { fill: var(--pen) }

figcaption { display: flex; flex-wrap: wrap; gap: 0.25rem 1.5rem; margin-top: 0.6rem; font-size: 0.85rem }
span { display: flex; align-items: center; gap: 0.5rem }
/* The curves keep their colors in a high-contrast theme, so their keys do too. */
i { width: 1.5rem; border-radius: 1rem; background: var(--pen); forced-color-adjust: none }
strong { color: var(--pen) }
.key-truth { height: 8px; background: var(--band) }
.key-answer { height: 2px }
.key-dot { width: 6px; height: 6px }

@media (max-width: 40rem) {
  text { font-size: 18px }
}
