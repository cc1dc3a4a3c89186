.picture { position: relative; overflow: hidden; margin: 0; outline: none; scroll-margin-top: clamp(0.5rem, 100dvh - 24rem, 8rem); border-radius: 0.4rem; box-shadow: 0 3px 0 #0004 }
figcaption { position: absolute; inset: 0.5rem 0.5rem auto auto; display: flex; gap: 0.4rem; margin: 0; color: var(--paper); font-size: 0.9rem }
figcaption > * { display: flex; gap: 0.3rem; align-items: center; width: auto; min-height: 1.9rem; padding: 0 0.7rem; border-radius: 1rem; background: #151a3cd9; color: inherit }
.caption { font-style: italic }
button:hover { background: #2f3970 }

@media (max-width: 32rem) {
  figcaption { position: static; justify-content: space-between; background: #11152e }
  figcaption > * { min-height: 2.3rem; background: none }
}
