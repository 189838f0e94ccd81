.turn { display: grid; gap: .75rem; border-top: 3px solid var(--side) }
.title { display: flex; flex-wrap: wrap; align-items: center; gap: 0 .5rem; margin-bottom: .25rem }
.turn h2 { margin: 0; color: var(--side); font: 700 1.35rem var(--font-heading) }
.mine { background: color-mix(in srgb, var(--side) 6%, var(--card)) }
.orders > button:not(.primary) { box-shadow: inset 0 0 0 1px color-mix(in srgb, var(--side) 60%, transparent) }
.turn-end { width: 100% }

/* On a phone this comes straight after the sea, and its buttons take two rows at most. */
@media (width < 50rem) {
  .turn { order: -1; gap: .5rem; padding-block: .75rem }
  .turn p, .orders > button { font-size: .875rem }
  .orders > button { flex: 1 1 0; max-width: max-content; padding-inline: .5rem; line-height: 1.1; white-space: normal }
}
