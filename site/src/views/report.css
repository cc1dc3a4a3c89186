/* A report opens with as much of its picture as leaves room for its headline. */
.report { outline-color: var(--gold); scroll-margin-top: max(0.5rem, 100dvh - 13rem) }
.dateline { display: flex; flex-wrap: wrap; gap: 0.5rem; align-items: center; justify-content: space-between }
.ways-back { display: flex; flex-wrap: wrap; gap: 0.3rem 0.5rem; margin: -0.35rem 0 0.15rem }
.award { display: flex; gap: 0.5rem; align-items: center; margin-top: 0.7rem; padding: 0.5rem 0.8rem; border-radius: 0.3rem; background: #fde9a8; font-weight: 700 }
.award :global(svg) { width: 2rem; height: 2rem; fill: var(--gold); animation: stick 0.7s cubic-bezier(0.3, 1.6, 0.5, 1) }
@keyframes stick {
  from { transform: scale(4) rotate(-90deg); opacity: 0 }
}
.report h2 { font-size: 1.6rem; line-height: 1.15 }
.summary, .holiday { margin-top: 0.2rem; font-style: italic; color: var(--faded-ink) }
.report h3 { margin-top: 1rem; font-size: 1.05rem; color: var(--red-ink) }

.steps, .cancellations, .in-force { margin: 0; padding: 0; list-style: none }
.steps { margin-top: 0.7rem }
.steps > li {
  display: grid;
  grid-template-columns: auto 1fr;
  gap: 0.7rem;
  align-items: start;
  margin: 0;
  padding: 0.55rem 0;
  border-top: 1px solid var(--ruling);
}
.step-number {
  display: grid;
  place-content: center;
  width: 1.7rem;
  height: 1.7rem;
  min-height: 0;
  padding: 0;
  border: 1.5px solid var(--ink);
  border-radius: 50%;
  font-weight: 700;
}
.step-number:hover, [aria-current="step"] .step-number { background: var(--ink); color: var(--gold) }
.consequence { color: var(--faded-ink) }
.excuse {
  width: fit-content;
  margin: 0.3rem 0 0;
  padding: 0.15rem 0.7rem;
  border: 0;
  border-radius: 0.2rem 0.8rem 0.8rem;
  background: #fde9a8;
  color: var(--ink);
  font-style: italic;
}

.cancellations li {
  margin-top: 0.35rem;
  padding: 0.35rem 0.7rem;
  border-left: 3px solid var(--red-ink);
  background: #f9e4da;
}

.small-print { margin-top: 0.6rem; padding: 0; border: 0; font-size: 0.9rem; color: var(--faded-ink) }
.small-print summary { padding: 0; font-weight: 400 }
