.stage { display: grid; overflow: hidden; user-select: none }
svg { grid-area: 1 / 1; width: 100%; max-width: none; height: auto }

/* With a layer of its own, the bike is painted without the door behind it. */
.bike { will-change: transform }

/* A phone leaves out most of the front wheel, so that the pedal is big enough to turn. */
@media (max-width: 640px) {
  .stage { grid-template-columns: 100% }
  svg { width: 160%; margin-left: -56% }
}
