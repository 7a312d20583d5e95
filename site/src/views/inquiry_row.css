.inquiry { display: grid; gap: 0.3rem; padding: 0.6rem 0.8rem 0.75rem; border-radius: 0.5rem; background: var(--paper) }

.title { display: flex; align-items: center; justify-content: space-between }

p { margin: 0 }

.row { --gap: 0.4rem; margin-top: 0.3rem }
