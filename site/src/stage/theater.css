.theater {
  overflow: hidden;
  border-radius: 1rem;
  background: var(--dusk);
  box-shadow: 0 0.5rem 1.5rem #0005;
  scroll-margin: 0.5rem;
}

.voices {
  --portrait-size: 1.6rem;
  display: flex;
  align-items: center;
  gap: 1rem;
  padding-inline: 0.9rem;
  background: none;
}

.voices small { color: #b9abd8 }
.voices :global([role="tablist"]) { margin: 0; border: 0; box-shadow: none }
.voices :global([role="tab"]) { color: var(--moonlight) }
.panel { margin: 0; padding: 0 }

/* Four names don't fit across a phone, so only the chosen reader's is seen. */
@media (width < 30rem) {
  .voices :global([aria-selected="false"]) .name { position: absolute; width: 1px; overflow: hidden; opacity: 0 }
}
