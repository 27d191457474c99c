.cards { grid-area: cards; display: flex; flex-direction: column; gap: 0.6rem; padding: 0.75rem 1rem }
header { display: flex; align-items: baseline; justify-content: space-between }

.pegs { display: grid; grid-template-columns: repeat(6, 1fr); gap: 0 }
.pegs :global([role="tab"]) { flex-direction: column; justify-content: start; gap: 0.4rem; height: auto; padding: 0.45rem 0 0.3rem }
.peg-name { width: min-content; font-size: 0.75rem; line-height: 1.1; white-space: normal }

.mini {
  display: grid;
  place-content: center;
  width: 2.4rem;
  height: 3.3rem;
  border-radius: 0.3rem;
  background: var(--paper);
  color: var(--ink);
  font: 700 1.2rem / 1 var(--font-heading);
  text-align: center;
  transition: rotate 0.15s;
}
.mini.red { color: var(--red-ink) }
.mini.vacant { border: 1.5px dashed #5d7d82; background: none; color: var(--muted-foreground) }
:global([aria-selected="true"]) .mini { rotate: -6deg; outline: 2px solid var(--amber); outline-offset: 2px }

.chosen { display: flex; flex: 1; flex-direction: column; gap: 0.45rem; margin: 0; padding: 0 }
.under-picture { display: flex; align-items: center; justify-content: space-between; margin-top: -0.2rem }
.bare p { margin: 0 0 0.3rem }

dl { display: grid; grid-template-columns: 1fr; gap: 0.35rem; margin: 0 }
dl > div { display: flex; align-items: baseline; justify-content: space-between; gap: 1rem }
dt { color: var(--muted-foreground) }
dd { margin: 0; font-variant-numeric: tabular-nums }
.wear { display: flex; align-items: center; justify-content: space-between; width: 10rem }
.gauge { overflow: hidden; width: 7rem; height: 6px; border-radius: 3px; background: var(--accent) }
.gauge span { display: block; height: 100%; background: var(--wood) }

.dealing { display: flex; gap: 0.5rem }
.dealing button { flex: 1; min-height: 2.5rem }

/* On a tablet the panel is as wide as the page, so the close-up goes beside the rest. */
@media (640px < width <= 1000px) {
  .chosen { position: relative; min-height: 17rem; padding-left: 23rem }
  .chosen :global(.close-up) { position: absolute; left: 0; width: 22rem }
}
