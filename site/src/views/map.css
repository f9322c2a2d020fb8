.night {
  --row-height: 58px;
  --live: #e9b949;
  --dead: #46526e;
  --window: #ffe08a;
  --arc: #ff6a4d;
  background: radial-gradient(120% 140% at 0 0, #1d2b4f, #0d1428 70%);
  border-radius: 12px;
  color: #e8ecf6;
  print-color-adjust: exact;
}

header {
  display: flex;
  flex-wrap: wrap;
  justify-content: space-between;
  align-items: baseline;
  gap: 0 1rem;
  padding: 0.7rem 1.25rem 0;
  color: #aab5cf;
}

.blank { margin: 3rem auto }
.power-count b { color: var(--window); font-size: 1.15rem }

/* A container query can't read a variable, but it can count in ems. So 20em is the width needed. */
.frame { container-type: inline-size; font-size: calc((var(--across) + 2.5rem) / 20) }

.scroller { overflow: auto; padding: 0.5rem 1.25rem; font-size: var(--font-size) }
@media screen { .scroller { max-height: 55vh } }

.sections {
  display: grid;
  grid-auto-rows: var(--row-height);
  grid-auto-columns: minmax(max-content, 20rem);
}

.section {
  --wire: var(--live);
  --lead: var(--dead);
  position: relative;
  grid-area: calc(var(--row) + 1) / calc(var(--depth) + 1);
}

.section.fed { --lead: var(--live) }
.section.off { --wire: var(--dead) }
.section.carrying { --lead: var(--arc); --wire: var(--arc); z-index: 1 }
.carrying :is(.lead, .wire, .switch) { animation: surge 0.4s infinite alternate }
@keyframes surge { to { filter: drop-shadow(0 0 4px var(--arc)) brightness(1.4) } }

/* The lead comes down from the parent's row, and turns right into the device. */
.lead {
  position: absolute;
  left: 0;
  bottom: calc(var(--row-height) - 35px);
  width: 16px;
  height: calc(var(--drop) * var(--row-height) + 2px);
  border: solid var(--lead);
  border-width: 0 0 2px 2px;
  transition: border-color 0.3s;
}

.street { display: flex; align-items: center; gap: 0.6rem; height: 22px; padding: 0 8px 2px 18px }

.place {
  display: block;
  max-width: 11rem;
  overflow: hidden;
  text-overflow: ellipsis;
  white-space: nowrap;
  font-weight: 600;
}

.place:hover { text-decoration: underline; cursor: pointer }
.off .place { color: #93a0bd }

.line { display: flex; align-items: center; height: 24px; padding-left: 16px }
.switch { display: flex; color: var(--wire) }
.tripped .switch, .tripped .place { color: #ff8f78 }

.wire {
  flex: 1;
  min-width: 8px;
  height: 2px;
  background: var(--wire);
  transition: background-color 0.3s;
}

.fault {
  display: flex;
  align-items: center;
  gap: 3px;
  height: 22px;
  min-height: 0;
  padding: 0 8px 0 6px;
  border: 1px solid #66759b;
  border-radius: 11px;
  background: #18233f;
  font-size: 12px;
  white-space: nowrap;
  cursor: pointer;
}

.fault:hover { border-color: var(--arc) }

.fault[aria-pressed="true"] {
  background: var(--arc);
  border-color: var(--arc);
  color: #1b0703;
  box-shadow: 0 0 16px 2px #ff6a4d88;
}

.fault[aria-pressed="true"] :global(.verdict-icon) { color: inherit }

.houses { display: flex; align-items: baseline; gap: 2px }
.houses small { margin-left: 3px; color: #aab5cf; font-size: 12px }
.houses svg { overflow: visible }
.houses path { fill: #4a5b88 }

.houses rect {
  fill: var(--window);
  filter: drop-shadow(0 0 3px var(--window));
  transition: fill 0.2s calc(var(--order) * 60ms);
}

.off .houses path { fill: #2b3652 }
.off .houses rect { fill: #0a0f1e; filter: none }

/* Where there's no room to go across, each device takes a row and is indented under its parent. */
@container (width < 700px) or (width < 20em) {
  .scroller { --row-height: 48px }

  /* That takes more rows, so there's room for a dozen. */
  @media screen { .scroller { max-height: max(55vh, 12 * var(--row-height) + 1rem) } }

  .sections { grid-auto-columns: minmax(max-content, 1fr) }
  .section { grid-area: auto; margin-left: calc(var(--depth) * 44px) }
  .lead { height: calc(var(--stacked-drop) * var(--row-height) + 2px) }
}

@container (width < 700px) { .scroller { max-height: none; padding-inline: 0.8rem } }
