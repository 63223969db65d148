.formula {
  display: inline-flex;
  flex-wrap: wrap;
  align-items: baseline;
  row-gap: 0.4em;
  max-width: 100%;
  /* One term can't be broken, so a very long one scrolls. The padding keeps tall ones whole. */
  overflow: auto hidden;
  padding: 0.25em 0.1em;
}

math {
  flex: none;
  font-family: "Latin Modern Math", "STIX Two Math", "Cambria Math", "DejaVu Math TeX Gyre", math;
}

/* Some fonts let a root's bar touch what's under it. */
msqrt > * { padding-top: 0.12em }

.operator { color: var(--muted-foreground) }

.highlight {
  padding: 0.12em;
  border-radius: 0.18em;
  background: var(--highlight, var(--marker));
}

/* A slip inside another slip's piece needs a second color to be seen. */
.highlight .highlight { background: var(--marker-deep) }

/* A high-contrast theme takes backgrounds away. */
@media (forced-colors: active) {
  .highlight { outline: 2px solid Highlight; outline-offset: -2px }
}

.equation { display: inline-flex; flex-wrap: wrap; align-items: baseline; max-width: 100% }
