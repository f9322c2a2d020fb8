figure { margin: 0; min-width: 0; max-width: 40rem }
svg { display: block; width: 100%; overflow: visible }

text { fill: var(--muted-foreground); font-size: 12px; text-anchor: middle }
.time-axis text { text-anchor: end }

line { stroke: var(--border); stroke-opacity: 0.4 }
line.major { stroke-opacity: 1 }
line.marker { stroke: var(--bad); stroke-opacity: 1; stroke-dasharray: 4 3 }
.marker-label { fill: var(--bad); font-weight: 700 }

polyline {
  fill: none;
  stroke: var(--level);
  stroke-width: 2.25;
  stroke-linecap: round;
  stroke-linejoin: round;
}

.crossing { fill: var(--level); stroke: var(--paper); stroke-width: 1.5 }

figcaption {
  display: flex;
  flex-wrap: wrap;
  justify-content: center;
  gap: 0 0.9rem;
  margin: 0;
  font-size: 12px;
  overflow-wrap: anywhere;
}

figcaption span::before {
  content: "";
  display: inline-block;
  width: 14px;
  margin-right: 5px;
  border-top: 3px solid var(--level);
  vertical-align: middle;
}
