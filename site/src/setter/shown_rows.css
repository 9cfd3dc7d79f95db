.shown { display: grid; align-content: start; gap: 0.3rem; outline: none }
header { display: flex; align-items: center; justify-content: space-between }
h2 { margin: 0; font: 700 1.15rem var(--font-heading) }

.line { --token-size: 1.5rem; display: grid; grid-template-columns: 1rem minmax(0, 1fr) auto; align-items: center; gap: 0.2rem }
.line b { font: 700 0.95rem var(--font-heading) }

.animals {
  display: flex;
  justify-content: flex-start;
  min-height: 2.2rem;
  padding: 0.1rem 0.4rem;
  border: 2px solid transparent;
  border-radius: 0.6rem;
  background: var(--paper-shade);
}

.animals:hover { border-color: var(--paper-edge) }
.animals[aria-pressed="true"] { border-color: var(--primary); background: white }
