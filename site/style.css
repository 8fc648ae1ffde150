@import "stet/look";

@palette { color: #0f766e; gray: warm }

:root {
  --font-heading: "Iowan Old Style", "Palatino Linotype", Charter, Georgia, serif;
  --font-figures: ui-monospace, "SF Mono", "Cascadia Mono", "DejaVu Sans Mono", monospace;
  --desk: #f4f0e7;
  --paper: #fffefb;
  --tint: #e3f1ee;
  --wood: #c9a373;
  --compartment: #fbf5e9;
  --alarm: #c22b1d;
  --alarm-tint: #fbe9e5;
  --amber: #a15c07;
  --gold: #f5b72e;
}

@media screen and (prefers-color-scheme: dark) {
  :root {
    --desk: #171614;
    --paper: #211f1c;
    --tint: #1d3531;
    --wood: #57412a;
    --compartment: #2a251f;
    --alarm: #ff8b7d;
    --alarm-tint: #3d221e;
    --amber: #f2b45c;
  }
}

body { background: var(--desk) }

.workbench { display: grid; grid-template-columns: 25rem minmax(0, 1fr); min-height: 100dvh }

/* The inputs scroll by themselves, so the schematic stays in sight while the drawer is edited. */
.workbench > aside {
  position: sticky;
  top: 0;
  display: flex;
  flex-direction: column;
  gap: 1rem;
  height: 100dvh;
  padding: 1.25rem;
  overflow-y: auto;
  border-right: 1px solid var(--border);
  background: var(--paper);
}

.workbench > main {
  display: grid;
  grid-template-columns: minmax(0, 1fr);
  align-content: start;
  gap: 1rem;
  width: 100%;
  max-width: 78rem;
  margin-inline: auto;
  padding: 1.25rem 1.5rem 3rem;
  container-type: inline-size;
}

.sheet {
  display: grid;
  grid-template-columns: minmax(0, 1fr);
  align-content: start;
  gap: 0.75rem;
  padding: 1rem 1.25rem;
  border: 1px solid var(--border);
  border-radius: 12px;
  background: var(--paper);
}

h1 { font-size: 1.4rem; letter-spacing: -0.02em }
h2 { font-size: 1.25rem }
h1 + p { margin-top: 0.15rem; font-size: 0.82rem; color: var(--muted-foreground) }

.problem { font-size: 0.82rem; color: var(--alarm) }

@media (max-width: 60rem), print {
  .workbench { display: block }
  .workbench > aside { position: static; height: auto; padding: 1rem; overflow: visible; border-right: 0; border-bottom: 1px solid var(--border) }
  .workbench > main { padding: 0.75rem 0.75rem 2rem }
  .sheet { padding: 0.9rem }
}
