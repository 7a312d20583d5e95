.follow-ups {
  display: grid;
  grid-template-columns: 14rem minmax(0, 46rem) 17rem;
  gap: 1.25rem 2rem;
  align-items: start;
  justify-content: center;
  padding: 1.75rem 1.25rem 3rem;
}

h1, h2, p, ul, li { margin: 0 }
ul { padding: 0; list-style: none }

.offices, .draft, aside, aside section, aside ul { display: grid; gap: 0.6rem }

.offices ul { display: grid; gap: 0.2rem; margin-top: 0.5rem }
.offices button { display: flex; gap: 0.6rem; justify-content: space-between; width: 100%; padding: 0.55rem 0.75rem; border-radius: 0.5rem }
.offices button:hover { background: var(--tray) }
.offices button[aria-pressed="true"] { background: var(--sheet); box-shadow: 0 0 0 2px var(--ring) }

.tools button:not(.primary, :hover), .discard:not(:hover) { background: var(--sheet); box-shadow: 0 0 0 1px var(--border) }

.discard { justify-self: start }

.empty { padding-block: 5rem; border-radius: 0.75rem; background: var(--tray) }

aside { gap: 1rem; font-size: 0.875rem }
aside h2 { font-size: 1rem }
aside section { padding: 0.9rem 1rem; border-radius: 0.75rem; background: var(--tray) }
aside .held-back { background: var(--warning-soft); box-shadow: inset 0 0 0 1px var(--warning-mark) }

@media (width < 72rem) {
  .follow-ups { grid-template-columns: minmax(0, 46rem) }
  .offices ul { display: flex; flex-wrap: wrap }
}

/* What's beside the letter names people whom the agency mustn't hear of, so it's never printed. */
@media print {
  .follow-ups { display: block; padding: 0 }
  .offices, .tools, .next-step, .discard, aside { display: none }
}
