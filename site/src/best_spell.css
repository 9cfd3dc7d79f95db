.best { display: flex; flex-wrap: wrap; align-items: center; justify-content: center; gap: 0 0.4rem; margin-inline: 0.4rem }
button { background: var(--paper-shade) }
button:hover { background: #ffe9a0 }
small { color: #75664f; font-size: 0.8rem }
