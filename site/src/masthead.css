.masthead { display: flex; align-items: center; gap: 0.3rem; height: 3.6rem; background: none }

.logo {
  --token-size: 2.3rem;
  display: flex;
  align-items: center;
  gap: 0.5rem;
  margin-inline-end: auto;
  color: var(--gold);
  font: 700 clamp(1.05rem, 4.5vw, 1.5rem) var(--font-heading);
  text-decoration: none;
  white-space: nowrap;
}

.masthead > :global(.ghost) { color: var(--moonlight) }

@media (width < 30rem) {
  .masthead { gap: 0 }
  .masthead > :global(.ghost) { padding-inline: 0.4rem }
  .logo { --token-size: 1.7rem; gap: 0.25rem }
}
