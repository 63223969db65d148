.formula {
  display: inline-flex;
  flex-wrap: wrap;
  align-items: baseline;
  max-width: 100%;
  /* One term can't be broken, so a very long one scrolls. */
  overflow: auto hidden;
  padding: 0.05em 0.1em;
}

/* The margin parts the lines, and keeps tall terms whole. */
.formula math { margin-block: 0.2em }

.terms, .unbroken { line-height: 0 }
.terms { white-space: normal }

/* This keeps a closing bracket on the line of the last term. */
.unbroken { white-space: nowrap }

/* What's drawn takes the whole line, which leaves this sign no width. Only if it's too wide for
   the line is the sign pushed onto the next, where it shows. */
.formula > * { flex-grow: 1000000; min-width: min-content; max-width: 100% }

.formula::after {
  content: "Scroll for more →";
  flex-grow: 1;
  align-self: start;
  width: 0;
  overflow: hidden;
  font: 600 0.8rem/1.25 var(--font-sans);
  white-space: nowrap;
  text-align: end;
  color: var(--primary-text);
}

math {
  flex: none;
  /* A table's cells let words break, which would make a formula seem narrower than it's drawn. */
  overflow-wrap: normal;
  font-family: "Latin Modern Math", "STIX Two Math", "Cambria Math", "DejaVu Math TeX Gyre", math;
}

/* Some fonts let a root's bar touch what's under it. */
msqrt > * { padding-top: 0.12em }

.operator { color: var(--muted-foreground) }

.highlight {
  padding: 0.12em;
  border-radius: 0.18em;
  background: var(--highlight, var(--marker));
}

/* A term may be taller than the line of text that its highlight covers. */
.highlight > math { padding-block: 0.12em; border-radius: inherit; background: inherit }

/* A slip inside another slip's piece needs a second color to be seen. */
.highlight .highlight { background: var(--marker-deep) }

/* A high-contrast theme takes backgrounds away. */
@media (forced-colors: active) {
  .highlight { outline: 2px solid Highlight; outline-offset: -2px }
}

.equation { display: inline-flex; flex-wrap: wrap; align-items: baseline; max-width: 100% }
