.board {
  display: flex;
  flex-direction: column;
  gap: 0.9rem;
  height: calc(100dvh - var(--look-bars));
  min-height: 36rem;
  padding: 1.1rem 1.25rem 1rem;
}

.stages {
  display: grid;
  flex: 1;
  grid-template-columns: repeat(2, minmax(14rem, 1fr)) minmax(17rem, 1.4fr) repeat(2, minmax(14rem, 1fr));
  gap: 0.65rem;
  min-height: 0;
  overflow-x: auto;
}

.stage {
  display: flex;
  flex-direction: column;
  min-height: 0;
  border-radius: 0.75rem;
  background: var(--tray);
}

.stage h2 {
  display: flex;
  gap: 0.5rem;
  align-items: baseline;
  margin: 0;
  padding: 0.7rem 0.85rem 0.45rem;
  font-size: 1.12rem;
}

.total { color: var(--muted-foreground); font: 500 0.85rem var(--font-sans) }

.cards {
  display: flex;
  flex: 1;
  flex-direction: column;
  gap: 0.5rem;
  margin: 0;
  padding: 0.15rem 0.5rem 0.5rem;
  overflow-y: auto;
  list-style: none;
  scrollbar-width: thin;
}

header { display: flex; flex-wrap: wrap; gap: 0.6rem 1rem; align-items: center; justify-content: space-between }

.offer { justify-content: space-between; padding: 0.5rem 0.5rem 0.5rem 0.85rem; border-radius: 0.6rem; background: var(--sheet) }
.offer p { margin: 0 }
.offer b { font-weight: 600 }

.matches { margin: 0; padding-inline: 0.85rem }
.hint { margin: 0; padding: 0.25rem 0.85rem; color: var(--muted-foreground); font-size: 0.85rem }

/* A card brings its own box, and its handle for dragging shows beside its arrow when it's wanted. */
.cards > :global(li) { position: relative; display: block; flex: none; padding: 0; border: 0; border-radius: 0.5rem }

.cards > :global(li > button) {
  position: absolute;
  top: 0.1rem;
  inset-inline-end: 1.7rem;
  z-index: 2;
  opacity: 0;
}

.cards > :global(li:hover > button), .cards > :global(li > button:focus-visible) { opacity: 1 }

/* A phone shows one column at a time, so it skips those that a filter has emptied. */
@media (width < 48rem) {
  .board { gap: 0.6rem; padding: 0.75rem }
  .stages { display: flex }
  .stage { flex: 0 0 min(19rem, 84%) }
  .has-no-match { display: none }
}
