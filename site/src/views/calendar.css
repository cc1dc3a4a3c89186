.terms { position: relative }
.terms :global([role="tablist"]) { margin: 0 0 0.5rem; box-shadow: none }
.terms :global([role="tab"]) { min-height: 1.7rem; padding-block: 0; color: #cdd3ee; font-size: 0.9rem }
.terms :global([role="tab"][aria-selected="true"]) { box-shadow: inset 0 -2px var(--gold); color: var(--gold) }
.terms :global([role="tabpanel"]) { margin: 0; padding: 0 }
.score { position: absolute; inset: 0.15rem 0 auto auto; display: flex; gap: 0.3rem; align-items: center; font-weight: 700; color: var(--gold) }

.calendar { display: grid; grid-template-columns: repeat(13, minmax(0, 2rem)); gap: 0.3rem }
.day {
  position: relative;
  display: grid;
  place-content: center;
  width: auto;
  min-height: 0;
  aspect-ratio: 1;
  padding: 0;
  border-radius: 50%;
  background: #aab4dd;
  color: var(--night);
  font: 700 0.75rem var(--font-labels);
}
.future { border: 1px dashed #6b76a8; background: none; color: #aab4dd }
.incident { background: #d9efc0 }
img { width: 72%; margin: auto }
.star { background: var(--gold) }
.star :global(svg) { fill: currentColor }
[aria-current="true"] { box-shadow: 0 0 0 2px var(--night), 0 0 0 4px var(--paper) }
.lost { position: absolute; inset: -0.3rem -0.2rem auto auto; min-width: 1rem; border-radius: 0.5rem; background: #d23b36; color: white; font-size: 0.65rem; line-height: 1rem; text-align: center }

@media (min-width: 60rem) and (max-width: 75rem) {
  .calendar { grid-template-columns: repeat(13, 1.5rem); gap: 0.2rem }
}
