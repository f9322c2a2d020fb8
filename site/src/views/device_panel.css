.device-fields {
  display: grid;
  grid-template-columns: repeat(2, minmax(0, 1fr));
  gap: 0.7rem;
  align-content: start;
}

.device-fields :global(:is(select, input:not([type]))) { width: 100%; min-width: 0 }
.device-fields :global(.both-columns) { grid-column: 1 / -1 }
.name-field { scroll-margin: 6rem }

.fault-currents { display: grid; gap: 0.4rem }
.adder { display: grid; grid-template-columns: 1fr auto; align-items: end; gap: 0.5rem }

ul { display: flex; flex-wrap: wrap; gap: 0.35rem; margin: 0; padding: 0; outline: none }
li { margin: 0; padding-right: 0 }
li button { display: flex; padding: 5px; cursor: pointer }
