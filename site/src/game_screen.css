.crew { margin: 0; display: flex; align-items: center; gap: .5rem; padding-inline: .25rem; overflow-wrap: anywhere }
.crew strong { display: flex; flex: 0 0 6.5rem; align-items: center; gap: .4rem; color: var(--side) }
.crew .badge { flex: none }
