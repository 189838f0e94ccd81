.log { margin: 0; padding: 0; list-style: none }
.log li { display: flex; align-items: start; gap: .75rem; margin: 0; padding: .45rem .25rem; border-bottom: 1px solid var(--border) }
.when { display: flex; flex: 0 0 4.4rem; align-items: center; gap: .4rem; color: var(--side); white-space: nowrap }
.lines { margin: 0 }
.line-clue { color: var(--primary-text) }
.line-secret { color: var(--smugglers); font-style: italic }
.line-secret :global(svg) { display: inline; margin-inline-end: .25rem; vertical-align: -.15em }
