.plot { display: block; width: 100% }
.grid { stroke: var(--border) }
.grid.zero { stroke: var(--muted-foreground) }
.cursor { stroke: var(--foreground); stroke-width: 1.2; opacity: 0.6 }

text { fill: var(--muted-foreground); font-size: 12px }
.x-tick { text-anchor: middle }
.y-tick { text-anchor: end }

/* The drawing shrinks with the screen, so its text has to start out larger on a phone. */
@container (max-width: 30rem) {
  text { font-size: 15px }
  .plot { overflow: visible }
}
