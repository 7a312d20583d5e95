.brand { font-family: var(--font-serif); font-size: 1.2rem }

/* The bar is as wide as the board under it. */
.shell > header { padding-inline: 1.25rem }
.shell > header nav { margin-inline: 1rem auto }
