.sides { display: grid; grid-template-columns: 1fr 1fr; gap: 1rem }
.team { display: grid; align-content: start; gap: .25rem; min-width: 0; border-top: 3px solid var(--side) }
.team h3 { display: flex; align-items: center; gap: .5rem; color: var(--side) }
.side-watching { grid-column: 1 / -1 }
.team li { flex-wrap: wrap; align-items: center }
.team li > div { flex: 1 1 6rem }
.name { overflow-wrap: anywhere }
.moves { display: flex; margin-inline-start: auto; gap: .25rem }

@media (width < 44rem) {
  .sides { grid-template-columns: 1fr }
}
