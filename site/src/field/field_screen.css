.shelf { --gap: 0.3rem }
.shelf button { background: var(--paper-shade) }
.shelf button:hover { background: #ffe9a0 }
.habit { font-size: 0.88rem }
.alert { padding-block: 0.5rem; border: 1px solid var(--fail); color: var(--fail) }
