.relay-summary {
  display: flex;
  flex-wrap: wrap;
  gap: 0.3rem 1.2rem;
  margin: 0;
  padding: 0.55rem 0.75rem;
  border-radius: var(--radius);
  background: var(--desk);
}

.relay-summary div { display: block }
dt { color: var(--muted-foreground); font-size: 0.8rem }
dd { margin: 0 }

.relay-fields { display: grid; grid-template-columns: minmax(0, 1fr); gap: 0.7rem }
