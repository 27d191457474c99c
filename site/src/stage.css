.stage { display: grid; overflow: hidden; user-select: none }
svg { grid-area: 1 / 1; width: 100%; max-width: none; height: auto }

/* With a layer of its own, the bike is painted without the door behind it. */
.bike { will-change: transform; touch-action: none }
.can-grab { cursor: grab }
.grabbed { cursor: grabbing }

.chalk { opacity: 0.9; transition: opacity 1s }
.chalk.gone { opacity: 0 }
.chalk path { fill: none; stroke: var(--amber); stroke-width: 3.5; stroke-linecap: round; stroke-linejoin: round }
.chalk text { fill: var(--amber); font: italic 600 25px var(--font-heading) }

/* A phone leaves out most of the front wheel, so that the pedal is big enough to turn. */
@media (max-width: 640px) {
  .stage { grid-template-columns: 100% }
  svg { width: 160%; margin-left: -56% }
}
