header { display: flex; flex-wrap: wrap; align-items: baseline; justify-content: space-between; gap: 0 0.6rem }
.par { font-size: 0.78rem; font-weight: 700; line-height: 1.2 }
.chapter { color: #75664f; font-size: 0.72rem; font-weight: 700; letter-spacing: 0.06em; text-transform: uppercase }

/* A friend's words are shown as they were typed, and may have no place to break. */
.words { overflow-wrap: anywhere; white-space: pre-wrap }

.habits { display: grid; gap: 0.25rem; padding: 0.5rem 0.7rem; border-radius: 0.7rem; background: #fbe3d3 }
.habit { --portrait-size: 1.8rem; display: flex; align-items: center; gap: 0.5rem }
small { color: inherit; font-size: 0.8rem; line-height: 1.35 }

details { margin: 0; padding: 0; border: 0; font-size: 0.88rem; scroll-margin-bottom: 0.5rem }
summary { width: fit-content; min-height: 0; padding: 0; color: var(--primary-text) }

@media (width >= 60rem) and (height < 56rem) {
  .habits { gap: 0; padding: 0.25rem 0.5rem }
  .habit { --portrait-size: 1.2rem }
}
