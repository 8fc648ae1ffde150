.notice { place-content: center; justify-items: center; min-height: 22rem; border-style: dashed; text-align: center }
.notice > :global(svg) { width: 2.5rem; height: 2.5rem; color: var(--amber) }
h2 { margin: 0 }
p { max-width: 32rem; margin: 0; color: var(--muted-foreground) }
