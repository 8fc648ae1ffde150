section { display: grid; grid-template-columns: minmax(0, 1fr); gap: 0.5rem; padding-top: 0.6rem; border-top: 1px solid var(--border); outline: none }
header { display: flex; align-items: center; gap: 0.6rem }
header button { margin-inline-start: auto }
h2 { display: flex; align-items: center; gap: 0.45rem; margin: 0; font: 650 1rem var(--font-sans) }
h2 :global(svg) { color: var(--primary-text) }
.total { color: var(--muted-foreground) }

.example { display: flex; align-items: center; justify-content: space-between; gap: 0.6rem; padding: 0.45rem 0.6rem; border: 1px solid var(--amber); border-radius: 8px }
.example p { margin: 0; font-size: 0.82rem; color: var(--amber) }
.example button { flex: none }

.bins {
  display: grid;
  grid-template-columns: repeat(auto-fill, minmax(6.4rem, 1fr));
  gap: 4px;
  margin: 0;
  padding: 6px;
  border-radius: 10px;
  outline: none;
  background: var(--wood);
  list-style: none;
}

.bins li { margin: 0; border-radius: 5px; background: var(--compartment); box-shadow: inset 0 2px 4px #4a2c0a30 }
.bare { grid-column: 1 / -1; padding: 1.5rem; text-align: center; color: var(--muted-foreground) }

.bin { position: relative; display: grid; justify-items: center; padding: 0.45rem 0.2rem 0.1rem; font-size: 0.85rem }
.bin small { color: var(--muted-foreground) }
.name { margin-top: 0.1rem; text-align: center; overflow-wrap: anywhere }
.in-use { --mark: var(--primary-text); outline: 2px solid var(--mark) }
.short { --mark: var(--alarm) }
.used { position: absolute; top: -7px; left: -3px; padding: 0 0.35rem; border-radius: 4px; background: var(--mark); color: var(--paper); font-size: 0.65rem; font-weight: 650; line-height: 1.35 }
.run-out > :global(svg), .run-out .name { opacity: 0.4 }

.bin button { display: grid; place-items: center; width: 1.5rem; height: 1.5rem; min-height: 0; padding: 0; border-radius: 4px; color: var(--muted-foreground); font-size: 0.75rem }
.bin button:hover:enabled { background: var(--tint); color: var(--foreground) }
.count { display: flex; align-items: center }
.count input { width: 2.6rem; height: 1.5rem; min-height: 0; padding: 0; border-color: transparent; background: none; box-shadow: none; text-align: center; font-variant-numeric: tabular-nums }
.count input:hover { border-color: var(--border) }
.count input:invalid { border-color: var(--alarm) }
.remove { position: absolute; top: 0; right: -2px }

@media (hover: hover) {
  .bin:not(:hover, :focus-within) .remove { opacity: 0 }
}
