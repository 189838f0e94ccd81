select { width: auto }
.practice-log { flex: 1; min-height: 14rem; overflow-y: auto; contain: size }
