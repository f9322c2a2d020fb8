header { grid-area: bar; display: flex; flex-wrap: wrap; align-items: center; gap: 0.25rem 1rem }

h1 { display: flex; align-items: center; gap: 0.55rem; font-size: 1.3rem }

.logo { display: flex; padding: 6px; border-radius: 8px; background: #16213f; color: #ffd35c }
.tools { display: flex; flex-wrap: wrap; gap: 0.15rem; margin-left: auto }

@media print { .tools { display: none } }

.title { flex: 1 1 8rem; max-width: 22rem; min-width: 0; background: none; box-shadow: none }
.title:not(:hover, :focus) { border-color: transparent; color: var(--muted-foreground) }

.alert { flex-basis: 100% }
