header { display: flex; flex-wrap: wrap; align-items: center; justify-content: space-between; gap: 0.3rem 0.6rem }
header label { display: flex; align-items: center; gap: 0.4rem; margin: 0 }
select { width: auto }

.brief > label { display: flex; align-items: flex-start; gap: 0.4rem; margin: 0 }
.brief > label > :is(input, textarea) { flex: 1; min-width: 0 }
.caption { display: grid; flex: 0 0 4rem; line-height: 1.15 }
.caption small { color: #75664f; font-size: 0.72rem; font-variant-numeric: tabular-nums; font-weight: 400 }
.caption .over { color: var(--fail); font-weight: 700 }
textarea { min-height: 3.4rem; padding-block: 0.3rem; line-height: 1.3 }

.apprentices { --portrait-size: 1.3rem; display: flex; flex-wrap: wrap; align-items: center; gap: 0.2rem 0.7rem; font-size: 0.85rem }
.apprentices label { display: flex; align-items: center; gap: 0.25rem; min-height: 1.8rem; margin: 0 }

/* A phone has no room for Par beside the heading, so it lines up with the other fields. */
@media (width < 30rem) {
  header label { flex-basis: 100% }
  header span { flex: 0 0 4rem }
  select { flex: 1 }
}
