:global(.import-question) { width: 44rem }

/* What was found scrolls by itself, so that the question and its buttons stay in sight. The table
   reaches a little way past its sides. */
.findings {
  display: grid;
  grid-template-columns: minmax(0, 1fr);
  gap: 1rem;
  max-height: 60dvh;
  margin-inline: -1rem;
  padding-inline: 1rem;
  overflow-y: auto;
  overflow-wrap: anywhere;
}

h3 { margin: 0; font-size: 1rem }
p { margin: 0 }
b { font-weight: 600 }

/* So does each list, so that a long one can't hide the next. */
ul { max-height: 9.5rem; margin: 0.4rem 0 0; overflow-y: auto }
