.sides { display: grid; grid-template-columns: 1fr 1fr; gap: 1rem }
.team { display: grid; align-content: start; gap: .25rem; min-width: 0; border-top: 3px solid var(--side) }
.team h3 { display: flex; align-items: center; gap: .5rem; color: var(--side) }
.side-watching { grid-column: 1 / -1 }
.team li { align-items: center }
.name { overflow-wrap: anywhere }
.moves { display: flex; gap: .25rem }

@media (width < 44rem) {
  .sides { grid-template-columns: 1fr }
}
