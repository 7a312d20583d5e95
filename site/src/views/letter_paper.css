.paper {
  display: grid;
  gap: 1rem;
  padding: clamp(1.25rem, 4vw, 3.25rem);
  border-radius: 2px;
  background: #fff;
  box-shadow: 0 1px 2px rgb(40 30 10 / 0.15), 0 8px 24px rgb(40 30 10 / 0.1);
  color: #1c1a17;
  font: 1.03rem/1.45 var(--font-serif);
  overflow-wrap: anywhere;
}

p, ol { margin: 0 }
ol { padding-inline-start: 1.75rem }
li { margin: 0; break-inside: avoid }
li + li { margin-top: 0.75rem }

.urgency { color: #a31d1d; font-style: italic }

@media print { .paper { padding: 0.5in; box-shadow: none } }
