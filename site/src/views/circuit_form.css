fieldset { display: grid; gap: 0.5rem; margin: 0; padding: 0; border: 0; min-width: 0 }
legend { display: flex; align-items: center; gap: 0.45rem; margin-bottom: 0.4rem; padding: 0; font-size: 1rem; font-weight: 650 }
legend :global(svg) { color: var(--primary-text) }

.presets { display: flex; flex-wrap: wrap; gap: 0.3rem }
.presets button { border-radius: 1rem; font-weight: 500 }
.presets button[aria-pressed="true"] { border-color: var(--primary); background: var(--tint); color: var(--primary-text) }

.fields { display: flex; gap: 0.5rem }
.fields label { flex: 1 1 0; gap: 0.15rem; white-space: nowrap; font-size: 0.78rem; font-weight: 500; color: var(--muted-foreground) }
.fields input, .fields select { width: 100%; min-width: 0; color: var(--foreground); font-variant-numeric: tabular-nums }
.term { justify-self: start; text-decoration: underline dotted var(--border); text-underline-offset: 3px; cursor: help }
