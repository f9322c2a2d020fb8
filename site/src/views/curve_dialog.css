.curve-dialog { width: 52rem; max-width: calc(100vw - 1.5rem) }
h2, .conflict { margin-bottom: 0.75rem }
.form-choice { max-width: 14rem; margin-bottom: 0.75rem }

.standard {
  display: flex;
  flex-flow: row wrap;
  align-items: end;
  gap: 0.6rem;
  padding: 0.75rem;
  border: 1px solid var(--border);
  border-radius: var(--radius);
}

.standard input { width: 6.5rem }
.standard p { flex-basis: 100% }
.standard button { align-self: end }

.points {
  display: grid;
  grid-template-columns: 14rem minmax(0, 1fr);
  align-items: start;
  gap: 1.5rem;
  min-height: 25rem;
}

textarea { min-height: 15rem; max-height: 20rem; font-family: ui-monospace, monospace }

@media (max-width: 640px) { .points { grid-template-columns: minmax(0, 1fr) } }
