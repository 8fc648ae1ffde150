form { display: grid; grid-template-columns: minmax(0, 1fr); gap: 0.4rem }
.entry { display: flex; gap: 0.4rem }
.entry input { flex: 1; min-width: 0 }

.options { display: flex; flex-wrap: wrap; align-items: center; gap: 0.4rem; font-size: 0.82rem; color: var(--muted-foreground) }
.options input, .options select { height: 1.75rem; min-height: 0; padding-block: 0 }
.options input { width: 3.4rem; text-align: center }
.options select { width: 5rem }
.kits { display: flex; align-items: center; gap: 0.55rem; margin-inline-start: auto }
