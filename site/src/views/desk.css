.desk { outline: none; scroll-margin-top: var(--above-opened) }
fieldset { display: block; min-width: 0; margin: 0; padding: 0; border: 0 }

.arrival { margin: -0.3rem -0.5rem 0.7rem; padding: 0.45rem 0.7rem; border-radius: 0.3rem; background: #fde9a8 }

/* The sentence keeps its height, so that the tiles stay under the pointer as it changes. */
.draft {
  display: grid;
  place-content: center;
  min-height: 4.5em;
  margin: 0.3rem 0 0.5rem;
  padding: 0.2em 0.8em;
  border: 4px double #c9b47f;
  background: #fffdf7;
  font-size: 1.35rem;
  line-height: 1.25;
  text-align: center;
}

.word-row {
  display: grid;
  grid-template-columns: 6rem minmax(0, 1fr) auto;
  gap: 0.5rem;
  align-items: start;
  padding: 0.35rem 0;
  border-bottom: 1px solid var(--ruling);
  font: 500 0.85rem/1 var(--font-labels);
}
.tiles { display: flex; flex-wrap: wrap; gap: 0.25rem }
.tile {
  width: auto;
  min-height: 1.9rem;
  padding: 0 0.45rem;
  border: 1px solid color-mix(in srgb, var(--word) 35%, var(--paper));
  border-radius: 0.3rem;
  background: #fffdf7;
  color: var(--word);
  font: inherit;
  text-align: center;
  white-space: nowrap;
  cursor: pointer;
}
.tile:hover { border-color: var(--word); box-shadow: 0 0 0 1px var(--word) }
.any { border-style: dashed; font-weight: 700 }
.caught { background: color-mix(in srgb, var(--word) 18%, #fffdf7) }
.caught[aria-pressed="true"], .any[aria-pressed="true"] { border-color: var(--word); background: var(--word); color: white }
.tiles [aria-pressed="true"]:not(.caught) { border-color: var(--word); text-decoration: line-through 2px }
.except { display: flex; gap: 0.3rem; align-items: center; min-height: 1.9rem; color: var(--word); font: inherit; white-space: nowrap }
.except input { margin: 0; accent-color: var(--word) }
.except:has(:disabled) { opacity: 0.45 }

.advice { padding: 0.5rem 0; font-style: italic; color: var(--faded-ink) }
.repeals { padding-bottom: 0.5rem; font-weight: 700; color: var(--red-ink) }
.decide { display: flex; flex-wrap: wrap; gap: 0.5rem }
.pin { flex: 1 }

@media (max-width: 32rem) {
  .draft { min-height: 5.8em; font-size: 1.2rem }
  .word-row { grid-template-columns: 6rem 1fr; gap: 0.3rem }
  .tiles { grid-area: 2 / 1 / 3 / 3 }
  .except { justify-self: end }
  .tile { min-height: 2.2rem }
}
