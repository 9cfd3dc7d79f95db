.shelf { --gap: 0.3rem }
.shelf button { background: var(--paper-shade) }
.shelf button:hover { background: #ffe9a0 }
.habit { font-size: 0.88rem }
