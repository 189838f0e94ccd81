.last-action { margin: 0; overflow-wrap: anywhere }
.last-action :global(time) { white-space: nowrap }
