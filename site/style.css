@import "stet/look";

@palette { color: #27508f; gray: warm }

:root {
  --font-heading: "Iowan Old Style", Charter, Georgia, "Liberation Serif", serif;
  --font-code: ui-monospace, "Cascadia Code", Menlo, Consolas, "DejaVu Sans Mono", monospace;
  --font-size: 16px;

  /* The colors of a marked exercise book: squared paper, a highlighter and two pens. */
  --desk: light-dark(#f6f2e9, #171614);
  --grid: light-dark(#27508f12, #9dbcf010);
  --squared-paper:
    linear-gradient(var(--grid) 1px, transparent 0) -1px -1px / 1.25rem 1.25rem,
    linear-gradient(90deg, var(--grid) 1px, transparent 0) -1px -1px / 1.25rem 1.25rem;
  --marker: light-dark(#ffe168, #6b5508);
  --marker-deep: light-dark(#ffb454, #94470f);
  --marker-faint: light-dark(#fff4c7, #38300f);
  --wrong: light-dark(#b8322a, #ff978a);
  --wrong-faint: light-dark(#fdf0ed, #33201d);
  --right: light-dark(#1c7347, #72d6a0);
  --right-faint: light-dark(#ebf7ef, #172b20);
}

:root, body { background: var(--desk) }
