header {
  display: flex;
  flex-wrap: wrap;
  justify-content: space-between;
  align-items: center;
  gap: 0.5rem 1rem;
  margin: -0.5rem 0 0.75rem;
}

.totals { display: flex; flex-wrap: wrap; gap: 0.35rem }
