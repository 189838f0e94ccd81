.target {
  --tint: var(--bank, var(--patrol));
  z-index: 2;
  display: grid;
  place-items: center;
  width: 94%;
  height: 94%;
  min-height: 0;
  padding: 0;
  border-radius: 18%;
  background: none;
  cursor: pointer;
  pointer-events: auto;
}

.ring { border: 2px dashed color-mix(in srgb, var(--tint) 70%, transparent) }
.ring:hover, .ring[aria-pressed=true] { border: 3px solid var(--tint) }

.step { width: 72%; height: 72%; background: color-mix(in srgb, var(--tint) 24%, #0f2d47) }
.step:hover { background: color-mix(in srgb, var(--tint) 42%, #0f2d47) }

/* The arrow points north until it's turned. */
.step::after {
  content: "";
  width: 4.8cqw;
  height: 3.3cqw;
  background: var(--tint);
  clip-path: polygon(50% 0, 100% 72%, 80% 100%, 50% 56%, 20% 100%, 0 72%);
}

.east::after { rotate: 90deg }
.south::after { rotate: 180deg }
.west::after { rotate: 270deg }
