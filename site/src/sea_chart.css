.sea {
  position: relative;
  container-type: inline-size;
  overflow: hidden;
  border-radius: var(--radius);
  background:
    radial-gradient(70% 45% at 80% 0%, #3b5f8a55, transparent),
    linear-gradient(#0c1c33, #0f2d47 60%, #14465a 92%);
  box-shadow: 0 0 0 1px #ffffff1f;
  user-select: none;
}

.sea > svg { display: block; width: 100%; height: auto }
.pieces { position: absolute; inset: 0 0 auto; aspect-ratio: 1 }

.square {
  position: absolute;
  display: grid;
  grid-template: 100% / 100%;
  place-items: center;
  width: calc(100% / 7);
  height: calc(100% / 7);
  pointer-events: none;
  transition: left .45s ease, top .45s ease;
}

.square > :global(*) { grid-area: 1 / 1 }

.grid-line { stroke: #9cc4e4; stroke-opacity: .16; stroke-width: 1.5 }
.wave { fill: none; stroke: #9cc4e4; stroke-opacity: .2; stroke-width: 2.5; stroke-linecap: round }
.coordinate { fill: #a9c8e2; font-size: 15px; font-weight: 600; text-anchor: middle }
.sand { fill: #6d6549 }
.land { fill: #1d3328 }
.surf { fill: #cfe6f5; opacity: .14 }
.stone { fill: #66727f }
.stone-shade { fill: #414b58 }
.cove-water { fill: #f2b5441a; stroke: #f2b544aa; stroke-width: 2; stroke-dasharray: 7 6 }
.cove-label { fill: #f2c877; font-size: 15px; font-weight: 600; letter-spacing: 2px; text-anchor: middle }
.jetty { fill: #5b4027 }
.cottage { fill: #0e1a15 }
.lamp { fill: #ffd985 }
.lamp-glow { fill: #f2b544; opacity: .3 }

.fog {
  width: 116%;
  height: 116%;
  background:
    radial-gradient(30% 26% at 30% 56%, var(--bank) 70%, transparent),
    radial-gradient(30% 30% at 47% 38%, var(--bank) 70%, transparent),
    radial-gradient(28% 26% at 71% 50%, var(--bank) 70%, transparent),
    radial-gradient(42% 25% at 52% 66%, var(--bank) 70%, transparent);
  filter: blur(.45cqw);
  opacity: .92;
  transition: opacity .45s;
}

.fog.thin { opacity: .26 }

.cutter { width: 86%; height: 86%; filter: drop-shadow(0 0 1.6cqw #7cc4ff99) }
.cutter-sail { fill: #f4f8fc }
.cutter-flag, .cutter-hull { fill: var(--patrol) }
.cutter-stripe { fill: #0c1c33 }
.mast { stroke: #d9e4ee; stroke-width: 2.5 }

@media (prefers-reduced-motion: reduce) {
  .square { transition: none }
}
