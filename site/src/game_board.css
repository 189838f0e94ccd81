.bank-name {
  align-self: end;
  z-index: 1;
  margin-bottom: 16%;
  color: #16233a;
  font: 700 max(2.5cqw, .65rem) / 1 var(--font-heading);
}

.cleared .bank-name { color: var(--bank) }

.mark {
  place-self: start end;
  z-index: 3;
  display: grid;
  place-items: center;
  width: 32%;
  aspect-ratio: 1;
  margin: 3%;
  border-radius: 50%;
  background: var(--primary);
  box-shadow: 0 0 0 2px #0c1c33;
  color: #1c1503;
  font-size: 3.2cqw;
  font-weight: 800;
  line-height: 1;
}

.boat svg { width: 54%; height: 54%; margin-bottom: 20% }
.boat-sail { fill: #c2401d; stroke: #fff4; stroke-width: 2 }
.boat-mast { stroke: #2a1a12; stroke-width: 4 }
.boat-hull { fill: #2a1a12 }

.wake { position: absolute; inset: 0; width: 100%; height: 100% }
.wake polyline { fill: none; stroke: var(--smugglers); stroke-width: .05; stroke-dasharray: .01 .13; stroke-linecap: round }
