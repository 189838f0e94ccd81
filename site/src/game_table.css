/* The sea is as large as the window's height allows, and the rest goes beside it. */
.game {
  display: grid;
  grid-template: "water heading" auto "water panel" 1fr / min(58%, max(26rem, (100dvh - 7.5rem) / 1.1)) minmax(0, 1fr);
  gap: 1rem 1.75rem;
}

/* The site's header stays over the top of the window, so a scroll to the sea stops short of it. */
.water { grid-area: water; align-self: start; scroll-margin-top: calc(var(--look-bars) + .75rem) }

.panel { grid-area: panel; display: flex; flex-direction: column; gap: .75rem }
.heading { grid-area: heading; display: flex; flex-wrap: wrap; align-items: center; gap: .25rem }
.heading :global(a) { align-self: center }
.heading :global(hgroup) { flex: 1; min-width: min-content; gap: 0 }

/* A room's name can be cut short, so only the words under it set the heading's least width. */
.heading :global(h1) { contain: inline-size; overflow: hidden; font-size: 1.3rem; line-height: 1.4; text-overflow: ellipsis; white-space: nowrap }

@media (width < 50rem) {
  .game { grid-template: "heading" "water" "panel" / minmax(0, 1fr); gap: .75rem }
}
