.proposal { display: grid; gap: 0.6rem; overflow-wrap: anywhere; outline: none }
header { display: flex; align-items: center; justify-content: space-between; min-height: 1.7rem }

ol { margin: 0; padding: 0; counter-reset: change }

.change {
  display: grid;
  grid-template-columns: auto 1fr auto auto;
  align-items: baseline;
  gap: 0.1rem 0.6rem;
  margin: 0;
  padding-block: 0.55rem;
  border-top: 1px solid var(--border);
}

.change::before {
  counter-increment: change;
  content: counter(change);
  grid-row: span 2;
  min-width: 1.35rem;
  border-radius: 1rem;
  background: var(--desk);
  font-size: 12px;
  line-height: 1.35rem;
  text-align: center;
}

.change p { grid-column: span 3 }
.waits { grid-column: 2 / -1; font-size: 0.8rem; font-weight: 600 }
.delays { color: var(--muted-foreground); font-variant-numeric: tabular-nums }
.delays b { color: var(--foreground) }
