@import "stet/look";

@palette { color: #d98a06; gray: cool; buttons: ink }

:root {
  --font-size: 14px;
  --radius: 8px;
  --desk: light-dark(#f3f4f7, #0b0e14);
  --paper: light-dark(#fff, #161a23);
  --bad: light-dark(#c22a2a, #ff8a80);
}

body { background: var(--desk) }

h2 { font-size: 1.05rem }
h3 { font-size: 0.9rem }

.panel {
  background: var(--paper);
  border: 1px solid var(--border);
  border-radius: 12px;
  padding: 1rem;
  min-width: 0;
}

.hint { color: var(--muted-foreground); font-size: 0.8rem; line-height: 1.4 }
