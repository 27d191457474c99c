.card { fill: var(--paper); stroke: #b9ab8c }
.card-shadow { fill: #06171d; fill-opacity: 0.35 }
.ink { fill: var(--ink); font-family: var(--font-heading); font-weight: 700 }
.ink.red { fill: var(--red-ink) }
.peg { fill: var(--wood); stroke: #8a6230; stroke-width: 1.5 }
.peg-spring { stroke: #55666b; stroke-width: 2.5 }
.crease { stroke: #6b5a38; stroke-opacity: 0.5; stroke-width: 1.5 }
.grime { fill: #8f7546 }
.sound { fill: none; stroke: var(--amber); stroke-width: 4; stroke-linecap: round }
