.copied { position: relative; color: var(--pass); font-size: 0.8rem; font-weight: 700 }

/* It takes no room while it's empty, but stays where a screen reader will hear it. */
.copied:empty { position: absolute }
