/* This takes what's left of the sea's height, and scrolls inside that. */
.game-tabs { display: grid; flex: 1; grid-template: auto minmax(0, 1fr) / minmax(0, 1fr); min-height: 14rem; contain: size }
.tab-panel { overflow-y: auto; margin: 0; padding: .5rem 3px 3px }

@media (width < 50rem) {
  .game-tabs { min-height: 20rem }
}
