.replay { display: grid; grid-template-columns: minmax(0, 1fr); gap: .5rem }
.controls { display: flex; align-items: center; gap: .25rem }
.controls input { flex: 1; min-width: 0 }

/* Two lines are kept clear, so that what's below doesn't jump during a replay. */
.caption { min-height: 2lh }
