.workings { display: grid; grid-template-columns: repeat(4, minmax(0, 1fr)); gap: 1rem }
.workings .sheet { gap: 0; padding: 0.8rem 1rem }

h3 { display: flex; align-items: center; gap: 0.4rem; margin: 0; font-size: 0.85rem; font-weight: 600; color: var(--muted-foreground) }
p { max-width: none; margin: 0 }
.figure { font-size: 1.7rem; font-weight: 650; line-height: 1.35; letter-spacing: -0.02em }
.figure small { font-size: 0.85rem; font-weight: 400; letter-spacing: 0; color: var(--muted-foreground) }
.over { color: var(--alarm) }
.sum { font-size: 0.8rem; color: var(--muted-foreground) }
.sum span { white-space: nowrap }

dl { display: block; margin: 0.5rem 0 0; padding-top: 0.45rem; border-top: 1px solid var(--border); font-size: 0.8rem }
dl div { display: flex; flex-wrap: wrap; justify-content: space-between; column-gap: 0.5rem; padding-block: 0.05rem }
dt { font-weight: 400; color: var(--muted-foreground) }
dd { margin: 0 0 0 auto; font-variant-numeric: tabular-nums }
dl div:has(.volts) { justify-content: end }
.volts { min-width: 5.6em; margin: 0; text-align: end }

.firmware { display: flex; flex-wrap: wrap; align-items: center; gap: 0.4rem 1rem; padding: 0.6rem 1rem }
.firmware code { padding: 0.25rem 0.6rem; background: var(--tint); font: 0.85rem var(--font-figures); user-select: all }
.firmware span { flex: 1 1 18rem; font-size: 0.8rem; color: var(--muted-foreground) }
.firmware .assumed { font-weight: 600; color: inherit }
.firmware .assumed + span { flex-basis: 100% }

@container (max-width: 50rem) {
  .workings { grid-template-columns: repeat(2, minmax(0, 1fr)); gap: 0.6rem }
  .workings .sheet { padding: 0.7rem }
}
