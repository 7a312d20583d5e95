.wait { display: grid; gap: 0.3rem; margin-top: 0.25rem; font-size: 0.8rem }

p { display: flex; flex-wrap: wrap; justify-content: space-between; column-gap: 0.5rem; margin: 0 }

.verdict, .remark { color: var(--muted-foreground) }
.is-over .verdict { color: var(--warning); font-weight: 600 }

.track { position: relative; height: 5px; margin-bottom: 2px; border-radius: 3px; background: var(--accent) }
.filled { height: 100%; border-radius: inherit; background: var(--bar) }
.is-over .filled { background: var(--warning-mark) }
.line { position: absolute; top: -3px; width: 2px; height: 11px; border-radius: 1px; background: var(--foreground) }
