.stage { display: grid; grid-template-columns: 100%; overflow: hidden; user-select: none }
svg { grid-area: 1 / 1; justify-self: center; width: 100%; max-width: none; height: auto }
.backdrop { overflow: visible }

/* With a layer of its own, the bike is painted without the door behind it. */
.bike { will-change: transform; touch-action: none }
.can-grab { cursor: grab }
.grabbed { cursor: grabbing }

.chalk { opacity: 0.9; transition: opacity 1s }
.chalk.gone { opacity: 0 }
.chalk path { fill: none; stroke: var(--amber); stroke-width: 3.5; stroke-linecap: round; stroke-linejoin: round }
.chalk text { fill: var(--amber); font: italic 600 25px var(--font-heading) }

/* In a low window the bike shrinks, to leave room for the controls and for a board with four rows. */
@media (width > 1000px) {
  svg { width: min(100%, max(100dvh - 23rem, 20rem) * 1160 / 600) }
}

/* A phone leaves out the margins, so that the tyres and the pedal are as big as they can be. */
@media (max-width: 640px) {
  svg { width: 105% }
}
