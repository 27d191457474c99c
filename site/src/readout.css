/* This lies on the floor in the picture, on either side of the bike. */
.readout {
  grid-area: 1 / 1;
  z-index: 1;
  display: flex;
  align-items: end;
  align-self: end;
  gap: 1rem;
  padding: 0 1rem 0.4rem;
  pointer-events: none;
}

p { display: grid; flex: 1; margin: 0 }
strong { font: italic 700 1.45rem / 1.15 var(--font-heading) }
span { color: #e6dcc6; font-size: 0.8rem; line-height: 1.2 }
.figure { flex: none; min-width: 3.2rem; text-align: right }
.figure strong { font-family: var(--font-sans); font-style: normal; font-variant-numeric: tabular-nums }

@media (max-width: 760px), (1000px < width < 1180px) {
  .readout { grid-area: 2 / 1; gap: 0.6rem; padding: 0.3rem 0.75rem 0.5rem; background: #37332c }
  span { font-size: 0.72rem }
}
