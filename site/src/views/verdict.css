.verdict { display: flex; flex-wrap: wrap; gap: 0.2rem 0.8rem; padding: 0.55rem 0.8rem; border-radius: 8px; background: var(--tint) }
strong { display: flex; align-items: center; align-self: start; gap: 0.35rem; color: var(--primary-text) }
ul { flex: 1 1 18rem; margin: 0; padding: 0; list-style: none }
li { margin: 0 }

.refused { background: var(--alarm-tint) }
.refused strong { color: var(--alarm) }
