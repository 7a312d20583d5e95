.brand { flex: none; font-family: var(--font-serif); font-size: 1.2rem; white-space: nowrap }

/* The bar is as wide as the board under it. */
.shell > header { padding-inline: 1.25rem }

@media (width >= 48rem) { .shell > header nav { margin-inline: 1rem auto } }

/* On a tablet there's no room for both the name and the links' icons. */
@media (48rem <= width < 63rem) {
  .shell > header nav { margin-inline-start: 0 }
  nav :global(svg) { display: none }
}

@media (width < 27rem), (48rem <= width < 63rem) {
  .shell > header { gap: 0.4rem }
  .brand { font-size: 1rem }
  .row { gap: 0.1rem }
  .primary :global(svg) { display: none }
}

.count {
  min-width: 1.25rem;
  padding: 0 0.35rem;
  border-radius: 1rem;
  background: var(--primary);
  color: var(--primary-foreground);
  font-size: 0.72rem;
  line-height: 1.25rem;
  text-align: center;
}

@media (width < 48rem) {
  nav a { position: relative }
  .count { position: absolute; top: 0.1rem; left: calc(50% + 0.6rem) }
}

@media print { .shell > header { display: none } }
