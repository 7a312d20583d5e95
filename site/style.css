@import "stet/look";

/* The page is navy ink on warm paper. Amber always means late, and red means a hardship date. */
@palette { color: #23477a; gray: warm }

:root {
  --font-serif: "Iowan Old Style", "Palatino Linotype", Charter, Georgia, "Liberation Serif", serif;
  --font-heading: var(--font-serif);
  --paper: light-dark(#f7f4ed, #171614);
  --tray: light-dark(#eeeadf, #1f1e1b);
  --sheet: light-dark(#fff, #2a2825);
  --bar: light-dark(#4a72a8, #7fa3d6);
}

:root:has(:modal) { overflow: hidden }

body { background: var(--paper) }

h1 { font-size: 1.75rem }

@media print {
  body { background: none }
  .toasts { display: none }
}
