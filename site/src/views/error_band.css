figure { margin: 0 }
figcaption { display: flex; flex-wrap: wrap; align-items: center; gap: 0 0.8rem; margin: 0; font-size: 0.75rem; color: var(--muted-foreground) }
figcaption b { margin-inline-end: auto; font-size: 0.88rem; color: var(--foreground) }

/* A shape and its key share a class, and so a color. */
.spread { --ink: var(--primary-text); --strength: 0.22 }
.leakage { --ink: #a855f7; --strength: 0.4 }
.reference { --ink: #3b82f6; --strength: 0.35 }
.adc { --ink: #e8a020; --strength: 0.7 }
.unsafe, .limit { --ink: var(--alarm); --strength: 0.16 }
.loading, .full-scale { --ink: var(--foreground); --strength: 1 }

polygon { fill: var(--ink); fill-opacity: var(--strength) }
polygon.spread { stroke: var(--ink); stroke-width: 1.2; stroke-linejoin: round }
polyline { fill: none; stroke: var(--ink); stroke-width: 1.5 }
polyline:is(.loading, .full-scale) { stroke-dasharray: 5 4 }

.key { display: inline-flex; align-items: center; gap: 0.3rem }
.key::before { content: ""; width: 0.9rem; height: 0.6rem; border-radius: 2px; background: var(--ink); opacity: calc(var(--strength) + 0.15) }
.key:is(.loading, .full-scale)::before { height: 2px; background: repeating-linear-gradient(90deg, var(--ink) 0 4px, transparent 4px 6px) }

@container (max-width: 30rem) {
  figcaption b { width: 100% }
}

/* The margins put the slider's ends under the plots' ends. */
.charge input { display: block; width: calc(84.3% + 16px); margin: 0 0 0 calc(11.6% - 8px) }
.charge p { margin: 0; text-align: center; font-size: 0.88rem; font-variant-numeric: tabular-nums }
