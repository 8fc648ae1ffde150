header { display: flex; flex-wrap: wrap; align-items: center; justify-content: space-between; gap: 0.5rem 1rem }
.controls { display: flex; flex-wrap: wrap; align-items: center; gap: 0.25rem }
.starred > :global(svg) { fill: var(--gold); color: var(--amber) }
.origin { margin: 0; font-size: 0.72rem; font-weight: 650; letter-spacing: 0.07em; text-transform: uppercase; color: var(--primary-text) }
h2 { margin: 0; font-size: clamp(1.15rem, 2.5cqw, 1.5rem) }
h2 span { white-space: nowrap }
h2 i { margin-inline: 0.2rem; font: italic 400 1.25rem var(--font-heading); color: var(--muted-foreground) }

.drawings { display: grid; grid-template-columns: minmax(0, 5fr) minmax(0, 7fr); align-items: center; gap: 1rem 1.5rem }

.plots { display: grid; grid-template-columns: minmax(0, 1fr); gap: 0.4rem }
.off-scale { display: grid; place-items: center; max-width: none; min-height: 9rem; margin: 0; padding: 1rem; border: 1px dashed var(--border); border-radius: 8px; text-align: center; color: var(--muted-foreground) }

@container (max-width: 44rem) {
  .drawings { grid-template-columns: minmax(0, 30rem); justify-content: center }
}
