.close-up {
  width: 100%;
  height: auto;
  border-radius: var(--radius);
  background: radial-gradient(circle at 55% 45%, #2a6c6c, #143a43 85%);
  cursor: ew-resize;
  touch-action: pan-y;
  user-select: none;
}

/* A touch that began on a spoke would no longer be heard once that had left the picture. */
.close-up * { pointer-events: none }

path { stroke-linecap: round; stroke-linejoin: round }
text { fill: #cfe3e2; font-size: 10px; text-anchor: middle; font-variant-numeric: tabular-nums }

.streak { fill: #cfdbdc38 }
.rod { stroke: url(#wire); stroke-width: 8 }
.rod-end { fill: #fff; stroke: #7d9094 }
.hole { fill: none; stroke: #a3bcbd; stroke-dasharray: 2 2.7 }

.stock { fill: var(--paper) }
.back { fill: #33589e }
.back.red { fill: var(--red-ink) }
.thread { stroke: var(--paper); stroke-opacity: 0.4 }
.crease { fill: none; stroke: #06171d; stroke-opacity: 0.55; stroke-width: 2 }
.grime { fill: #b5a17c }
.edge { fill: none; stroke: #fff }
.burst { stroke: var(--amber); stroke-width: 3 }

.stay { stroke: var(--paint); stroke-width: 24 }
.stay-end { fill: #7e2415; stroke: #ff8264; stroke-width: 3 }
.clothes-peg { fill: var(--wood); stroke: #8a6230; stroke-width: 1.5 }
.coil { stroke: #55666b; stroke-width: 2.5 }
