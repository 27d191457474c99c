.board { grid-area: board; display: flex; flex-direction: column; gap: 0.6rem; padding: 0.75rem 1rem }
header { display: flex; flex-wrap: wrap; align-items: center; gap: 0.5rem 0.75rem }
.count { flex: 1; white-space: nowrap; font-variant-numeric: tabular-nums }
.patterns { display: flex; flex-wrap: wrap; gap: 0.35rem }
.together { display: flex; gap: inherit }
.patterns [aria-pressed="true"] { background: var(--paper); color: var(--ink) }

.grid { --row: 1.05rem; display: flex; flex: 1; gap: 0.4rem }
.labels { display: grid; align-content: end; grid-auto-rows: var(--row); width: 1.8rem; padding-bottom: 0.25rem }
.labels span { font: 700 0.8rem / var(--row) var(--font-heading); white-space: nowrap }
.labels .red { color: #ff8f7a }
.spokes { display: grid; flex: 1; grid-template-columns: repeat(32, minmax(0, 1fr)); row-gap: 0.5rem }

.spoke-button {
  display: grid;
  grid-template-rows: minmax(2.2rem, 1fr);
  grid-auto-rows: var(--row);
  place-items: center;
  justify-content: stretch;
  gap: 0;
  width: 100%;
  min-width: 0;
  height: auto;
  padding: 0.25rem 0;
  border-radius: 0.3rem;
  background: none;
}

/* Every other group of four is shaded, to count beats by. */
.spoke-button:is(:nth-child(8n + 1), :nth-child(8n + 2), :nth-child(8n + 3), :nth-child(8n + 4)) {
  border-radius: 0;
  background: #ffffff09;
}
.spoke-button:hover:hover { background: var(--accent) }

/* A spoke that has been pulled out leaves its brass nipple in the rim. */
.wire { position: relative; width: 7px; height: calc(100% - 0.3rem); align-self: start }
.wire::before, .wire::after { content: ""; position: absolute; top: 0; border-radius: 2px }
.wire::before { left: 2px; width: 3px; height: 100%; background: var(--steel); transition: height 0.15s }
.wire::after { left: 0; width: 7px; height: 8px; background: #d9b45f }
[aria-pressed="false"] .wire::before { height: 0 }
[aria-pressed="false"] .wire::after { opacity: 0.45 }

i { display: inline-block; width: 9px; height: 9px; border-radius: 50% }
.blank { background: #ffffff26; scale: 0.35 }
.snap { background: var(--amber) }
.skip { border: 2px solid var(--skip) }
.snap.latest { background: #fff; box-shadow: 0 0 0 3px #f4b43e88 }
.skip.latest { box-shadow: 0 0 0 3px #7fd6e866 }

.legend { display: flex; flex-wrap: wrap; gap: 0.2rem 1rem; margin: 0; font-size: 0.8rem }
.legend span:first-child { flex: 1 1 auto }
.legend i { margin-right: 0.35rem }

@media (max-width: 760px) {
  .labels { display: none }
  .spokes { grid-template-columns: repeat(16, minmax(0, 1fr)) }
}
