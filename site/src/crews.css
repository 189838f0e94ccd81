/* The sides share their columns, so that their players line up after the wider title. */
.crews { display: grid; grid-template-columns: minmax(6.5rem, max-content) minmax(0, 1fr); align-items: center; gap: .75rem .5rem; padding-inline: .25rem }
.crew { display: contents }
.crew strong { display: flex; align-items: center; gap: .4rem; color: var(--side) }
.members { display: flex; flex-wrap: wrap; align-items: center; gap: .25rem .5rem }
