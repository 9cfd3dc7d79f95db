.verdict {
  display: flex;
  flex-wrap: wrap;
  align-items: center;
  justify-content: space-between;
  gap: 0.4rem 0.8rem;
  min-height: 3.25rem;
  padding-block: 0.45rem;
  scroll-margin: 0.5rem;
}

p { flex: 1 1 10.5rem; max-width: none; margin: 0; font-size: 0.88rem }
.failed { color: var(--fail); font-weight: 600 }
.passed { color: var(--pass); font-weight: 600 }

/* "Copied" has its room kept, so that a copy moves neither the button nor the verdict. */
.offer { display: grid; grid-template-columns: auto 3rem; align-items: center; gap: 0.5rem }

@media (width >= 30rem) {
  .offer { grid-template-columns: 3rem auto }
  .offer > :global(button) { grid-area: 1 / 2 }
}
