.suggestions { --background: var(--paper) }
.suggestions :global(tr:has([aria-pressed="true"])) { --row-background: var(--tint) }
.suggestions :global(:is(th, td):last-child) { padding-inline-end: 0.75rem }
.rank { width: 1.75rem; height: 1.75rem; min-height: 0; padding: 0; border-radius: 50% }
.rank[aria-pressed="true"] { background: var(--primary); color: var(--primary-foreground) }
