.case-sheet { width: min(31rem, 100vw); max-width: none; overflow-wrap: anywhere }

header { display: flex; gap: 1rem; align-items: start; justify-content: space-between }
h2 { margin: 0.4rem 0 0.1rem; font: 600 1.6rem/1.2 var(--font-serif) }
p { margin: 0 }

section { display: grid; gap: 0.5rem; padding-top: 0.8rem; border-top: 1px solid var(--border) }

.part-title { display: flex; gap: 0.35rem; align-items: center; min-height: 1.9rem }
h3 { margin: 0 auto 0 0; color: var(--muted-foreground); font-size: 0.75rem; letter-spacing: 0.06em; text-transform: uppercase }

.notes { color: var(--muted-foreground); white-space: pre-wrap }

.history { display: grid; gap: 0.25rem; margin: 0; padding: 0; list-style: none }
.history li { display: grid; grid-template-columns: 6.5rem 1fr; margin: 0 }

footer { justify-content: space-between; padding-top: 0.8rem; border-top: 1px solid var(--border) }
