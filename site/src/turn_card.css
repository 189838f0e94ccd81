.turn { display: grid; gap: .75rem; border-top: 3px solid var(--side) }
.turn h2 { margin-bottom: .25rem; color: var(--side); font: 700 1.35rem var(--font-heading) }
.mine { background: color-mix(in srgb, var(--side) 6%, var(--card)) }
.orders > button:not(.primary) { box-shadow: inset 0 0 0 1px color-mix(in srgb, var(--side) 60%, transparent) }
.turn-end { width: 100% }
