.suggestions { --background: var(--paper) }
.suggestions :global(tr:has([aria-pressed="true"])) { --row-background: var(--tint) }
.suggestions :global(:is(th, td):last-child) { padding-inline-end: 0.75rem }
.rank { width: 1.75rem; height: 1.75rem; min-height: 0; padding: 0; border-radius: 50% }
.rank[aria-pressed="true"] { background: var(--primary); color: var(--primary-foreground) }

/* There's always room for a star, so that one doesn't move the columns. */
.place { display: inline-flex; align-items: center; gap: 0.35rem; width: 3.5rem; vertical-align: middle }
:is(.place, .refused-star) :global(.star) { width: 1.3rem; height: 1.3rem; margin: 0; fill: var(--gold); color: var(--amber) }

.refused-star { display: flex; flex-wrap: wrap; align-items: center; border-style: dashed }
.refused-star p { flex: 1 1 12rem; max-width: none; margin: 0 }
.refused-star b { color: var(--alarm) }
