.trials { padding: 0.6rem 0.9rem 0.9rem }
header { display: flex; flex-wrap: wrap; align-items: baseline; gap: 0 0.8rem; margin: 0 0.2rem 0.5rem }
h2 { margin: 0; font: 700 1.15rem var(--font-heading) }
p { margin: 0; font-size: 0.88rem; scroll-margin: 0.5rem }
.failed { color: var(--fail); font-weight: 600 }
.passed { color: var(--pass); font-weight: 600 }

ul {
  display: grid;
  grid-template-columns: repeat(auto-fit, minmax(min(21rem, 100%), 1fr));
  gap: 0.35rem;
  margin: 0;
  padding: 0;
  list-style: none;
}

li { margin: 0 }

.trial {
  --token-size: 1.45rem;
  display: flex;
  align-items: center;
  gap: 0.5rem;
  width: 100%;
  height: 100%;
  min-height: 2.6rem;
  padding: 0.2rem 0.4rem 0.2rem 0.6rem;
  border: 2px solid transparent;
  border-radius: 0.6rem;
  background: var(--paper-shade);
}

.trial:hover { border-color: var(--paper-edge) }
.trial[aria-pressed="true"] { border-color: var(--primary); background: white }
.label { font: 700 0.9rem var(--font-heading) }
.rows { display: flex; flex: 1; flex-wrap: wrap; align-items: center; gap: 0 0.3rem; font-size: 0.88rem }

.marks { --portrait-size: 1.15rem; display: grid; flex: none; grid-auto-flow: column; gap: 2px }
.marks:has(.mark + .mark) { grid-template-rows: auto auto }
.mark { display: flex; align-items: center; padding: 1px 2px; border-radius: 1rem; background: var(--fail); color: white }
.mark.pass { background: var(--pass) }
