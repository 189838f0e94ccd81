.gauges { display: flex; gap: 1.5rem; padding-inline: .25rem }
.night { flex: 1 }
.pips { display: flex; align-items: center; gap: 4px; height: 1.5rem; color: var(--primary-text) }
.searches .pips { justify-content: end }

.hour { flex: 1; height: 6px; border-radius: 3px; background: #ffffff24 }
.hour.past { background: #8ea4c4 }
.hour.now { background: var(--primary); box-shadow: 0 0 8px var(--primary) }

.search { display: grid; color: #ffffff30 }
.search.ready { color: var(--patrol) }

.suspects { display: flex; align-items: center; gap: .5rem; margin: 0; padding-inline: .25rem }
.key { display: grid; place-items: center; width: 1.25rem; height: 1.25rem; border-radius: 50%; background: var(--primary); color: #1c1503; font-weight: 800; line-height: 1 }
