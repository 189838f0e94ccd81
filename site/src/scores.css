.verdict { color: var(--side) }
.past-games small { white-space: normal }
