.banner {
  display: flex;
  grid-column: 1 / -1;
  gap: 0.75rem;
  align-items: center;
  justify-content: space-between;
  padding: 0.4rem 0.5rem 0.4rem 0.85rem;
  border-radius: 0.6rem;
  background: var(--selected);
  font-size: 0.875rem;
}

.is-damaged { background: var(--destructive-soft) }

p { margin: 0 }
b { font-weight: 600 }
button { flex: none; background: var(--sheet) }

@media print { .banner { display: none } }
