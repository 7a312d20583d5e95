.findings { display: grid; grid-template-columns: 15rem minmax(0, 1fr); gap: 1.5rem 2rem; align-items: start }

.words { display: grid; justify-items: start; gap: 0.8rem; overflow-wrap: anywhere }

dl { display: flex; flex-wrap: wrap; gap: 0.8rem 2.5rem; margin: 0 }
dl div { display: block }
dt { color: var(--muted-foreground); font-size: 0.85rem }
dd { margin: 0; font: 600 2rem/1.15 var(--font-serif); font-variant-numeric: lining-nums }

.words p { margin: 0; font-size: 0.875rem }

@media (width < 56rem) { .findings { grid-template-columns: minmax(0, 1fr) } }
