path, line { fill: none; stroke-linecap: round; stroke-linejoin: round }

.door-seam { stroke: #06171d; stroke-opacity: 0.4; stroke-width: 3 }
.door-panel { fill: #06171d; fill-opacity: 0.09; stroke: #bfeee4; stroke-opacity: 0.05; stroke-width: 2 }
.shadow { fill: #1d1a17; fill-opacity: 0.28 }

.steel { fill: var(--steel); stroke: #55666b; stroke-width: 2 }

.tube { stroke: var(--paint); stroke-width: 15 }
.tube-shine { stroke: #ffb199; stroke-opacity: 0.55; stroke-width: 3 }
.tube-band { stroke: var(--paper); stroke-width: 16; stroke-linecap: butt }
.chrome { stroke: var(--steel); stroke-width: 10 }
.rack { stroke: #9fb0b4; stroke-width: 6 }
.mudguard { stroke: var(--steel); stroke-width: 9 }
.grip { stroke: var(--paper); stroke-width: 16 }
.saddle { fill: #9a5a30; stroke: #4a2812; stroke-width: 2 }
.reflector { fill: #ff5a3c }
