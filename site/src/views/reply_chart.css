figure { display: grid; margin: 0; padding-inline: 2.4rem 0.6rem; font-size: 0.8rem }

figcaption { display: flex; flex-wrap: wrap; gap: 0.2rem 1.25rem; margin: 0 0 1rem; font-size: inherit }
.key::before { content: ""; display: inline-block; width: 1.4rem; margin-inline-end: 0.4rem; vertical-align: middle }
.key.estimate::before { border-top: 3px solid var(--bar) }
.key.answers-alone::before { border-top: 2px dashed var(--input) }

.plot { position: relative; height: 15.5rem }

.level { position: absolute; inset-inline: 0; border-top: 1px solid var(--border) }
.level span { position: absolute; right: calc(100% + 0.4rem); translate: 0 -50%; color: var(--muted-foreground) }

.late-zone {
  position: absolute;
  inset-block: 0;
  right: 0;
  border-left: 2px solid var(--warning-mark);
  background: color-mix(in srgb, var(--warning-mark) 10%, transparent);
}

.late-zone span { position: absolute; bottom: 0.35rem; left: 0.5rem; color: var(--warning); font-weight: 600 }

.no-curve { position: absolute; top: 30%; inset-inline: 0 25%; max-width: none }

svg { position: absolute; inset: 0; width: 100%; height: 100%; overflow: visible }
polygon { fill: var(--bar); opacity: 0.12 }
polyline { fill: none; stroke-linejoin: round; vector-effect: non-scaling-stroke }
polyline.estimate { stroke: var(--bar); stroke-width: 2.5 }
polyline.answers-alone { stroke: var(--input); stroke-dasharray: 4 3; stroke-width: 1.5 }

.ticks { position: relative; height: 1.7rem; color: var(--muted-foreground) }
.ticks span { position: absolute; top: 0.25rem; translate: -50% 0 }

.dots { position: relative }
.dot { position: absolute; width: 13px; min-width: 0; height: 13px; min-height: 0; padding: 0; border-radius: 50%; background: var(--bar); box-shadow: 0 0 0 1px var(--sheet); translate: -50% 0 }
.dot.is-late { background: var(--warning-mark) }
.dot:hover { scale: 1.3 }

p { max-width: none; margin: 0.5rem 0 0; text-align: center }
