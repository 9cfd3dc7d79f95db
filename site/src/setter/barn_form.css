.barn { display: grid; align-content: start; gap: 0.4rem; font-size: 0.88rem }
.switch { display: flex; align-items: center; gap: 0.5rem; min-height: 2rem; margin: 0; font: 700 1.15rem var(--font-heading) }
p { margin: 0 }

.line { display: flex; flex-wrap: wrap; align-items: center; gap: 0.3rem 0.4rem }
select { width: auto }

.kinds { --token-size: 1.8rem; display: flex; gap: 0.25rem }

.kinds button {
  display: grid;
  flex: 0 1 3rem;
  min-width: 0;
  place-items: center;
  padding: 0.25rem 0;
  border: 2px dashed var(--paper-edge);
  border-radius: 0.6rem;
}

.kinds [aria-pressed="false"] :global(svg) { opacity: 0.55 }
.kinds [aria-pressed="true"] { border: 2px solid var(--primary); background: white }

.count { font-weight: 700 }
.over { color: var(--fail) }
