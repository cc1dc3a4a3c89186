.masthead { display: flex; flex-wrap: wrap; gap: 0.7rem 1rem; align-items: center; padding: 0.7rem 0; color: var(--paper) }
hgroup { flex: 1 1 15rem }
h1 { font-size: 1.7rem; line-height: 1.1; color: var(--gold) }
hgroup p { margin: 0; font-size: 0.92rem; font-style: italic; color: #cdd3ee }
.tools { display: flex; flex-wrap: wrap; justify-content: end; gap: 0.4rem; margin-left: auto }
.tools button { width: auto; padding: 0.35rem 0.7rem; border: 1px solid #6b76a8; border-radius: var(--radius); color: inherit; white-space: nowrap }
.tools button:hover:enabled { background: #2f3970 }
.tools button:disabled { opacity: 0.45 }
.help { outline: none }
