.brand { font-family: var(--font-serif); font-size: 1.2rem }
