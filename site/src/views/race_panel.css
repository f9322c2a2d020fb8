.race { display: grid; gap: 0.9rem; align-content: start; min-width: 0; overflow-wrap: anywhere }

header {
  display: flex;
  justify-content: space-between;
  align-items: center;
  margin-bottom: -0.7rem;
}

.stopwatch, .outcome { grid-area: 2 / 1 }
.stopwatch { align-self: center; font: 700 2rem/1 ui-monospace, monospace }
.outcome h2 { display: flex; gap: 0.4rem; font-size: 1.25rem; margin-bottom: 0.2rem }

/* The result keeps its room while the race runs, so that nothing jumps when it's over. */
.ending { transition: opacity 0.3s }
.running .ending { opacity: 0; visibility: hidden; transition: none }

.lanes {
  display: grid;
  grid-template-columns: auto fit-content(35%) 1fr auto;
  align-items: center;
  gap: 0.45rem 0.6rem;
  margin: 0;
  padding: 0;
}

.lane { display: contents; color: var(--level) }
.runner { color: var(--foreground); overflow: hidden; text-overflow: ellipsis; white-space: nowrap }

.track {
  height: 14px;
  border-radius: 7px 0 0 7px;
  border-right: 3px solid var(--foreground);
  background: var(--desk);
  overflow: hidden;
  print-color-adjust: exact;
}

.beyond { background: repeating-linear-gradient(135deg, var(--border) 0 3px, transparent 3px 7px) }
.travel { display: block; height: 100%; background: var(--level) }
.time { color: var(--muted-foreground); text-align: right; font-variant-numeric: tabular-nums }
.time.won { color: var(--foreground); font-weight: 700 }

.podium { display: grid; grid-template-columns: 1fr 1fr; gap: 0.6rem; margin: 0 }

.podium div {
  display: block;
  padding: 0.55rem 0.75rem;
  border-radius: var(--radius);
  background: var(--desk);
}

.podium dd { margin: 0 }
