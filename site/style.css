@import "stet/look";

@palette { color: #7a2438; gray: warm }

:root {
  --font-sans: "Iowan Old Style", "Palatino Linotype", Palatino, Georgia, "Liberation Serif", serif;
  --font-heading: var(--font-sans);
  --font-labels: -apple-system, "Segoe UI", Roboto, "Liberation Sans", sans-serif;
  --font-size: 17px;
  --radius: 0.4rem;

  --night: #1d2440;
  --paper: #fcf6e6;
  --ruling: #e4d7b8;
  --ink: #2b2433;
  --faded-ink: #655a58;
  --red-ink: #a82a26;
  --gold: #f3c653;

  /* How much stays in sight above the desk or the handbook when it opens. */
  --above-opened: 0.5rem;
}

/* With two columns and room to spare, that's the whole masthead. */
@media (width > 60rem) and (height > 32rem) {
  :root { --above-opened: 10rem }
}

html, body { background: var(--night) }
p, h1, h2, h3 { margin: 0 }

.game { max-width: 88rem; margin: 0 auto; padding: 0 1.25rem 2rem; background: none; color: var(--ink); line-height: 1.35 }
.game > main { display: grid; grid-template-columns: minmax(0, 11fr) minmax(min(35rem, 50%), 9fr); gap: 1rem; align-items: start; outline: none }
.column { display: grid; grid-template-columns: minmax(0, 1fr); gap: 1rem }

.paper { padding: 1rem 1.25rem; border-radius: 0.4rem; background: var(--paper); box-shadow: 0 3px 0 #0004 }
dialog { background: var(--paper); color: var(--ink) }
.eyebrow { font: 700 0.7rem/1.6 var(--font-labels); letter-spacing: 0.1em; text-transform: uppercase; color: var(--faded-ink) }

/* Each kind of word has one color, wherever it appears. */
.slot-person { --word: #a5313f }
.slot-spell { --word: #7038a8 }
.slot-thing { --word: #226b3a }
.slot-place { --word: #1f5c9e }
.slot-hour { --word: #8f5200 }
.word { color: var(--word); font-weight: 700 }

@media (max-width: 60rem) {
  .game { padding: 0 0.6rem 1rem }
  .game > main { grid-template-columns: minmax(0, 1fr) }
  .paper { padding: 0.85rem 0.9rem }
}

@media (prefers-reduced-motion: reduce) {
  * { transition: none !important; animation: none !important }
}

/* Once there's a handbook, that's all that is printed. */
@media print {
  html, body { background: none }
  .game > main { display: block }
  .game:has(.handbook) :is(.masthead, .column:first-child) { display: none }
}
