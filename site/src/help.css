.help { width: min(42rem, 94vw); max-width: none }
ol { display: grid; gap: 0.5rem; margin-block: 0.6rem; padding-inline-start: 1.3rem }
li { margin: 0 }
h3 { margin: 0.8rem 0 0; font: 700 1.15rem var(--font-heading) }
.example { display: flex; align-items: center; gap: 0.4rem }
.keys { columns: 2; column-gap: 2rem; font-size: 0.88rem }
