.limits { display: flex; gap: 2px; padding: 3px; border-radius: 10px; background: var(--desk) }
button { display: grid; flex: 1; gap: 0; min-width: 3.9rem; padding: 0.2rem 0.45rem; border-radius: 7px; line-height: 1.25; text-align: center }
button small { font-size: 0.72rem; color: var(--muted-foreground) }
button[aria-pressed="true"] { background: var(--paper); box-shadow: 0 0 0 1.5px var(--primary); color: var(--primary-text) }
