@import "stet/look";

@palette { color: #d98a06; gray: cool; buttons: ink }

:root {
  --font-size: 14px;
  --radius: 8px;
  --desk: light-dark(#f3f4f7, #0b0e14);
  --paper: light-dark(#fff, #161a23);
  --bad: light-dark(#c22a2a, #ff8a80);
}

html, body { background: var(--desk) }

h1, h2, h3, p { margin: 0 }
h2 { font-size: 1.05rem }
h3 { font-size: 0.9rem }

.panel {
  --background: var(--paper);
  background: var(--paper);
  border: 1px solid var(--border);
  border-radius: 12px;
  padding: 1rem;
  min-width: 0;
}

.hint { color: var(--muted-foreground); font-size: 0.8rem; line-height: 1.4 }

/* A device has its depth's color, both in its lane and on the chart. */
.level-0 { --level: light-dark(#6d4fd1, #b3a0ff) }
.level-1 { --level: light-dark(#1672c4, #6db8ff) }
.level-2 { --level: light-dark(#0a8570, #45d1b5) }
.level-3 { --level: light-dark(#b86a00, #f5b544) }
.level-4 { --level: light-dark(#bb3a8c, #f78fcf) }
.level-5 { --level: light-dark(#5f7a12, #b4d45a) }

.verdict-icon { display: inline-flex; align-items: center; flex: none; height: 1lh }
.labeled-icon { display: inline-flex; gap: 0.35rem }

.findings { display: grid; gap: 0.35rem; margin: 0; padding: 0; list-style: none }
.findings:empty { display: none }
.findings li { display: flex; gap: 0.4rem; margin: 0 }

.beside-chart {
  display: grid;
  grid-template-columns: repeat(auto-fit, minmax(min(22rem, 100%), 1fr));
  gap: 1.5rem 2rem;
}
