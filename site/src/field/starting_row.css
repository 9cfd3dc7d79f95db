.starting-row { display: grid; gap: 0.5rem; order: 2; padding-top: 0.6rem }
header { --token-size: 1.6rem; display: flex; flex-wrap: wrap; align-items: center; gap: 0.2rem 0.8rem }
h2 { margin: 0; font: 700 1.15rem var(--font-heading) }
header button { margin-inline-start: auto }
