.case {
  position: relative;
  display: grid;
  gap: 0.2rem;
  min-width: 0;
  padding: 0.6rem 0.7rem;
  border-radius: 0.5rem;
  background: var(--sheet);
  box-shadow: 0 1px 1px rgb(40 30 10 / 0.08);
  font-size: 0.83rem;
  line-height: 1.35;
  overflow-wrap: anywhere;
}

.is-late { --edge: var(--warning-mark) }
.is-urgent { --edge: var(--destructive-fill) }
.is-late, .is-urgent { box-shadow: inset 3px 0 var(--edge), 0 2px 6px rgb(40 30 10 / 0.16) }

h3, p { margin: 0 }
h3 { font: 600 0.93rem/1.3 var(--font-sans) }

.latest { color: var(--muted-foreground); font-size: 0.78rem }

.flag { display: flex; gap: 0.35rem; color: var(--destructive); font-weight: 600 }
.flag :global(svg) { flex: none; margin-top: 0.1em }

h3 { padding-inline-end: 1.5rem }

.advance { position: absolute; top: 0.25rem; inset-inline-end: 0.25rem; color: var(--muted-foreground) }

/* The name's button covers the whole card, under the arrow. */
.name { position: static; padding: 0; background: none; font: inherit; text-align: start }
.name::after { content: ""; position: absolute; inset: 0; z-index: 1; border-radius: 0.5rem }
.name:hover::after { box-shadow: 0 0 0 1px var(--input) }
.advance { z-index: 2 }
