section { padding-top: 0.4rem }
ul { margin: 0; padding: 0; list-style: none; font-size: 0.92rem }
li { display: grid; gap: 0.2rem 0.75rem; margin: 0; padding: 0.4rem 0 }
li + li { border-top: 1px solid var(--ruling) }

.newt-room { display: flex; flex-wrap: wrap; gap: 0 0.75rem; align-items: baseline; padding: 0.4rem 0; border-bottom: 1px solid var(--ruling); font-size: 0.92rem }
.lessons li { grid-template-columns: 9rem minmax(0, 1fr) }
h3 { font-size: 1em; line-height: inherit }
.forbidden { text-decoration: line-through var(--red-ink) 2px }
.stamp {
  width: fit-content;
  margin-top: 0.2rem;
  padding: 0 0.4rem;
  border: 1.5px solid;
  border-radius: 0.2rem;
  color: var(--red-ink);
  font: 700 0.7rem/1.6 var(--font-labels);
  letter-spacing: 0.05em;
  text-transform: uppercase;
}
.new { border-color: transparent; background: #fde9a8; color: var(--ink) }

.clauses li { grid-template-columns: minmax(0, 1fr) auto; align-items: center }
fieldset { display: flex; gap: 0; margin: 0; padding: 0; border: 0 }
fieldset button { width: 4rem; padding: 0; font-size: 0.9rem; text-decoration: underline }
.no-rules { padding: 1rem 0; text-align: center; font-style: italic; color: var(--faded-ink) }

@media (max-width: 32rem) {
  .lessons li, .clauses li { grid-template-columns: minmax(0, 1fr) }
  .lessons li > :first-child { display: flex; justify-content: space-between }
}
