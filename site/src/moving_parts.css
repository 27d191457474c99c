.smear { fill: var(--steel) }
.spoke { stroke: #eef6f5; stroke-width: 2 }
.nipple { stroke: #d9b45f; stroke-width: 4 }
.tread { fill: none; stroke: #14171a; stroke-width: 13 }
.whitewall { fill: none; stroke: #ecdcb8; stroke-width: 10 }
.rim { fill: none; stroke: #aebcc0; stroke-width: 7 }
.knobs { fill: none; stroke: #14171a; stroke-width: 5; stroke-dasharray: 1 }
.label { fill: none; stroke: var(--paint); stroke-width: 6 }
.hub { fill: #8b9a9e; stroke: var(--steel); stroke-width: 4 }

.pulley { fill: #0b1c22; fill-opacity: 0.55; stroke: var(--steel); stroke-width: 4 }
.band { fill: none; stroke: var(--wood); stroke-width: 9 }
.stitches { fill: none; stroke: #6b4420; stroke-width: 2.5 }
.slack path { opacity: 0.35 }

.chain { fill: none; stroke: #1b2326; stroke-width: 7 }
.links { fill: none; stroke: #97a5a8; stroke-width: 4; stroke-dasharray: 7 5 }
.chainring { fill: none; stroke: var(--steel); stroke-width: 10 }
.spider { stroke: #b3c1c4; stroke-width: 8 }
.crank { stroke: #eef6f5; stroke-width: 13; stroke-linecap: round }
.bolt { fill: var(--steel); stroke: #55666b; stroke-width: 2 }
.pedal { fill: #191d20; stroke: #55666b; stroke-width: 2 }
.pedal-lamp { stroke: var(--amber); stroke-width: 7 }
.near .pedal { stroke: var(--amber); stroke-width: 3 }
.far .crank { stroke: #6d8589 }
.far .pedal-lamp { stroke: #8a6a2c }
