.trials { padding: 0.6rem 0.9rem 0.9rem }
header { display: flex; flex-wrap: wrap; align-items: baseline; gap: 0 0.8rem; margin: 0 0.2rem 0.5rem }
h2 { margin: 0; font: 700 1.15rem var(--font-heading) }
p { margin: 0; font-size: 0.88rem }
ul { max-height: min(24rem, 70dvh); margin: 0; padding: 0; overflow-y: auto; list-style: none; scrollbar-width: thin }
li { margin: 0; padding-bottom: 0.35rem }
