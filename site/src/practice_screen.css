select { width: auto }
.row .button { flex-shrink: 1; white-space: normal }
.practice-log { flex: 1; min-height: 14rem; overflow-y: auto; contain: size }
