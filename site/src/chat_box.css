.chat { display: grid; grid-template: minmax(0, 1fr) auto / minmax(0, 1fr); gap: .5rem; height: 100% }
.messages { overflow-y: auto; padding-inline: .25rem }
.message { margin: 0 0 .3rem; overflow-wrap: anywhere }
.message strong { color: var(--muted-foreground) }
.mine strong { color: var(--primary-text) }
.writing { flex-wrap: nowrap; align-items: start }
.writing > div { flex: 1 }
.writing input { width: 100% }
