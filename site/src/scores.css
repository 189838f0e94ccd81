.verdict { color: var(--side) }
