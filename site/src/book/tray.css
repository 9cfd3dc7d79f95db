.tray { --token-size: min(2.5rem, 9.5cqw); display: flex; gap: 0.25rem; container-type: inline-size }

button {
  display: grid;
  flex: 0 1 4.2rem;
  min-width: 0;
  place-items: center;
  padding: 0.3rem 0 0.15rem;
  border: 1px solid var(--paper-edge);
  border-radius: 0.6rem;
  background: white;
  box-shadow: 0 2px var(--paper-edge);
  touch-action: manipulation;
}

button:enabled:hover { border-color: var(--primary); background: #f4efff }
button:enabled:active { box-shadow: none; translate: 0 2px }
button:disabled { opacity: 0.5 }
small { color: var(--ink); font-size: min(0.72rem, 3cqw) }

.eraser { grid-template-rows: var(--token-size) auto; margin-inline-start: auto; background: none }
.eraser :global(svg) { width: 1.4rem; height: 1.4rem }

@media (width >= 60rem) and (height < 56rem) {
  .tray { --token-size: 1.8rem }
  button { gap: 0; padding-block: 0.15rem 0 }
}
