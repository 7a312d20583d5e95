.tallies { display: flex; gap: 0.25rem }

.tally {
  display: grid;
  align-content: start;
  justify-items: start;
  gap: 0;
  width: auto;
  padding: 0.3rem 0.85rem 0.4rem;
  border-radius: 0.6rem;
  color: inherit;
  text-align: start;
  text-decoration: none;
}

.tally:hover { background: var(--tray) }
.tally[aria-pressed="true"] { background: var(--sheet); box-shadow: 0 0 0 2px var(--ring) }
.tally b { font: 600 2rem/1.1 var(--font-serif); font-variant-numeric: lining-nums }
.tally span { color: var(--muted-foreground); font-size: 0.83rem; line-height: 1.25 }

[data-focus="late"] b { color: var(--warning) }
[data-focus="hardship"] b { color: var(--destructive) }

.filters { display: flex; gap: 0.5rem }
.filters input { width: 15rem }
.filters select { width: auto; max-width: 11rem }

@media (width < 48rem) {
  a.tally { display: none }
  .tallies, .filters { width: 100% }
  .tally { flex: 1; padding-inline: 0.5rem }
  .tally b { font-size: 1.6rem }
  .filters input { flex: 1; width: 0 }
}
