.theater {
  overflow: hidden;
  border-radius: 1rem;
  background: var(--dusk);
  box-shadow: 0 0.5rem 1.5rem #0005;
  scroll-margin: 0.5rem;
}

.voices { --portrait-size: 1.6rem; padding-inline: 0.9rem; background: none }
.voices :global([role="tablist"]) { margin: 0; border: 0; box-shadow: none }
.voices :global([role="tab"]) { color: var(--moonlight) }
.panel { margin: 0; padding: 0 }
