@import "stet/look";

@palette { color: #2f6b4f; gray: warm }

:root {
  --radius: 10px;
  --font-size: 16px;
  --font-heading: "Iowan Old Style", "Palatino Linotype", Palatino, Georgia, serif;
  --paper: light-dark(#f8f3e7, #171815);
}

body { background: var(--paper) }
h1 { font-size: 2.1rem }
h2 { margin: 0; font: 700 1.4rem var(--font-heading) }
cite { font: 600 1.12em/1.25 var(--font-heading) }

.brand { font: 700 1.25rem var(--font-heading) }
.card { background: var(--card) }
.card > p { margin: 0 }

/* Each stop has a color, which marks its crate wherever that's mentioned. */
.painted {
  --paint: light-dark(oklch(0.5 0.13 var(--hue)), oklch(0.52 0.11 var(--hue)));
  --wash: light-dark(oklch(0.94 0.04 var(--hue)), oklch(0.3 0.05 var(--hue)));
  --ink: light-dark(oklch(0.36 0.1 var(--hue)), oklch(0.9 0.06 var(--hue)));
}

.unpainted { --paint: #6b6257; --wash: var(--muted); --ink: var(--foreground) }

/* A list of books, each with its buttons at the end of the row. */
.rows { margin: 0; padding: 0; list-style: none }

.rows > li {
  display: flex;
  flex-wrap: wrap;
  align-items: center;
  gap: 0.5rem 0.75rem;
  margin: 0;
  padding: 0.6rem 0;
  border-top: 1px solid var(--border);
}

.rows > li > :first-child { flex: 1 1 9rem }

.eyebrow {
  color: var(--muted-foreground);
  font: 700 0.78rem var(--font-sans);
  letter-spacing: 0.08em;
  text-transform: uppercase;
}

dialog.roomy { width: 38rem }

/* The look pulls a question's detail up into a margin that these headings don't have. */
dialog > h2 + p { margin-top: 0.5rem }

/* A main card, with a narrower column beside it. */
.desk { display: grid; grid-template-columns: minmax(0, 1fr); gap: 1rem; align-items: start }

@media (min-width: 900px) {
  .desk { grid-template-columns: minmax(0, 1fr) 24.5rem }
}
