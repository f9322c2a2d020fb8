main {
  display: grid;
  grid-template: "bar bar" "sidebar stage" / 23.5rem minmax(0, 1fr);
  gap: 0.85rem;
  max-width: 112rem;
  margin-inline: auto;
  padding: 0.85rem 1.1rem 1.5rem;
}

.sidebar, .stage { display: flex; flex-direction: column; gap: 0.85rem; min-width: 0 }
.sidebar { grid-area: sidebar }
.stage { grid-area: stage }

@media (max-width: 900px) {
  main { grid-template: "bar" "stage" "sidebar" / minmax(0, 1fr); padding-inline: 0.7rem }
}
