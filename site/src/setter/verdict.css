.verdict {
  display: flex;
  flex-wrap: wrap;
  align-items: center;
  justify-content: space-between;
  gap: 0.4rem 0.8rem;
  min-height: 3.25rem;
  padding-block: 0.45rem;
  scroll-margin: 0.5rem;
}

p { flex: 1 1 14rem; max-width: none; margin: 0; font-size: 0.88rem }
.failed { color: var(--fail); font-weight: 600 }
.passed { color: var(--pass); font-weight: 600 }
