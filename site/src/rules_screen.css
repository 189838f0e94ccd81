.rules { display: grid; grid-template-columns: 6fr 5fr; align-items: start; gap: 2rem }
.sample { position: sticky; top: 4.5rem; min-width: 0 }
.side { border-top: 3px solid var(--side) }
.side h2 { display: flex; align-items: center; gap: .5rem; color: var(--side) }
ul { margin: 0 }

@media (width < 50rem) {
  .rules { grid-template-columns: minmax(0, 1fr) }
}
