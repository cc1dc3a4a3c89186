/* It's scrolled to while it's still 1.5rem too low, so the margin allows for that. */
.handbook { border-left: 0.9rem solid #7a2438; outline: none; scroll-margin-top: calc(var(--above-opened) + 1.5rem); animation: open 0.6s ease-out }
@keyframes open {
  from { transform: translateY(1.5rem); opacity: 0 }
}

header { display: block; text-align: center }
header svg { display: block; width: 8rem; margin: 0 auto 0.3rem }
h2 { font-size: 2rem; line-height: 1.1 }
header p { font-variant: small-caps; color: var(--faded-ink) }

.inspection { margin: 0.8rem 0; padding: 0.7rem 1rem; border: 4px double #c9b47f; background: #fffdf7; text-align: center }
h3 { font-size: 1.6rem; color: var(--red-ink) }
.comment, .history, .blank { font-style: italic; color: var(--faded-ink) }
dl { display: flex; flex-wrap: wrap; gap: 0.4rem 1.5rem; justify-content: space-evenly; margin: 0.7rem 0 0 }
dl > div { display: block }
dd { margin: 0; font-size: 1.2rem; font-weight: 700 }
.onward { margin-bottom: 0.6rem; text-align: center }

ol { margin: 0; padding: 0; list-style: none }
li { display: grid; grid-template-columns: 2.6rem minmax(0, 1fr); margin: 0; padding: 0.4rem 0; border-bottom: 1px solid var(--ruling); break-inside: avoid }
.numeral { font-weight: 700 }
.repealed { text-decoration: line-through var(--red-ink) 2px }
.history { font-size: 0.88rem }
.blank { padding: 2rem 0; text-align: center }
footer { display: flex; gap: 0.5rem; justify-content: center; margin-top: 0.9rem }

@media print {
  .handbook { border: 0; box-shadow: none }
  .onward, footer { display: none }
}
