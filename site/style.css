@import "stet/look";

/* The page is navy ink on warm paper. Amber always means late, and red means a hardship date. */
@palette { color: #23477a; gray: warm }

:root {
  --font-serif: "Iowan Old Style", "Palatino Linotype", Charter, Georgia, "Liberation Serif", serif;
  --font-heading: var(--font-serif);
  --paper: light-dark(#f7f4ed, #131210);
  --tray: light-dark(#eeeadf, #1a1917);
  --sheet: light-dark(#fff, #242220);
  --bar: light-dark(#4a72a8, #7fa3d6);
}

:root:has(:modal) { overflow: hidden }

body { background: var(--paper) }

h1 { font-size: 1.75rem }
h2 { font-family: var(--font-serif) }

@media print {
  :root, body { background: none }
  .toasts { display: none }
}

/* A white sheet on the paper, for a table, a chart or a form. */
.panel {
  --background: var(--sheet);
  display: grid;
  grid-template-columns: minmax(0, 1fr);
  gap: 1rem;
  max-width: none;
  padding: clamp(0.9rem, 2.5vw, 1.5rem);
  border-radius: 0.75rem;
  background: var(--sheet);
  box-shadow: 0 1px 2px rgb(40 30 10 / 0.1);
}

.panel h2 { margin: 0; font: 600 1.3rem/1.25 var(--font-serif) }
.panel > p { margin: 0 }
.panel tr:not(:hover) { --row-background: var(--sheet) }
.panel thead th { background: var(--sheet) }
