.tally { color: var(--gold); font-variant-numeric: tabular-nums }

.menu { width: min(46rem, 94vw); max-width: none }
.set { margin-inline: auto 0.4rem }

section { display: grid; gap: 0.4rem; margin: 0.9rem 0 0 }
.story { --portrait-size: 2.4rem; display: flex; align-items: center; gap: 0.6rem }
h3 { margin: 0; font: 700 1.05rem var(--font-heading) }
.story p { margin: 0; font-size: 0.85rem }

ul {
  display: grid;
  grid-template-columns: repeat(auto-fill, minmax(12.5rem, 1fr));
  gap: 0.35rem;
  margin: 0;
  padding: 0;
  list-style: none;
}

li { margin: 0 }

li a {
  display: flex;
  align-items: center;
  gap: 0.5rem;
  height: 2.4rem;
  padding-inline: 0.7rem;
  border-radius: 0.6rem;
  background: var(--paper-shade);
  color: var(--ink);
  font-size: 1.3rem;
  text-decoration: none;
}

li a:hover { background: #ffe9a0 }
a b { font: 700 0.95rem var(--font-heading) }
a span { flex: 1; font-size: 0.9rem }

.friends ul { grid-template-columns: repeat(auto-fill, minmax(min(18rem, 100%), 1fr)) }
.friends li { display: flex; align-items: center }
.friends a { flex: 1; height: auto; min-height: 2.4rem; padding-block: 0.2rem }
.friends a span { overflow-wrap: anywhere; line-height: 1.2; white-space: pre-wrap }
.friends small { flex: none; color: #75664f; font-size: 0.75rem }

/* "Copied" comes before its button, which then stays under the pointer. */
.friends li > :global(button) { order: 1 }
.friends li > :global(.copied) { margin-inline: 0.4rem 0.2rem }
