.method { display: grid; grid-template-columns: repeat(auto-fit, minmax(15rem, 1fr)); gap: 0.75rem 1.5rem; padding: 0.25rem 0.5rem }
p { margin: 0; font-size: 0.8rem; color: var(--muted-foreground) }
b { color: var(--foreground) }
