@import "stet/look";

@palette { color: #0f766e; gray: warm }

:root {
  --font-heading: "Iowan Old Style", "Palatino Linotype", Charter, Georgia, serif;
  --font-figures: ui-monospace, "SF Mono", "Cascadia Mono", "DejaVu Sans Mono", monospace;
  --desk: light-dark(#f4f0e7, #171614);
  --paper: light-dark(#fffefb, #211f1c);
  --tint: color-mix(in srgb, var(--primary) 11%, var(--paper));
  --alarm: light-dark(#c22b1d, #ff8b7d);
  --amber: light-dark(#a15c07, #f2b45c);
}

body { background: var(--desk) }

.workbench { display: grid; grid-template-columns: 25rem minmax(0, 1fr); min-height: 100dvh }

/* The inputs scroll by themselves, so the schematic stays in sight while the drawer is edited. */
.workbench > aside {
  position: sticky;
  top: 0;
  display: grid;
  grid-template-columns: minmax(0, 1fr);
  align-content: start;
  gap: 1rem;
  height: 100dvh;
  padding: 1.25rem;
  overflow-y: auto;
  border-right: 1px solid var(--border);
  background: var(--paper);
}

.workbench > main {
  display: grid;
  grid-template-columns: minmax(0, 1fr);
  align-content: start;
  gap: 1.75rem;
  width: 100%;
  max-width: 78rem;
  margin-inline: auto;
  padding: 1.25rem 1.5rem 3rem;
  container-type: inline-size;
}

h1 { font-size: 1.4rem; letter-spacing: -0.02em }
h2 { font-size: 1.25rem }
h1 + p { margin-top: 0.15rem; font-size: 0.82rem; color: var(--muted-foreground) }

.problem { font-size: 0.82rem; color: var(--alarm) }

@media (max-width: 60rem), print {
  .workbench { display: block }
  .workbench > aside { position: static; height: auto; padding: 1rem; border-right: 0; border-bottom: 1px solid var(--border) }
  .workbench > main { padding: 1rem 1rem 2rem }
}
