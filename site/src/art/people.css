.person {
  overflow: visible;
  stroke: var(--ink);
  stroke-width: 2.5;
  stroke-linecap: round;
  stroke-linejoin: round;
}

.portrait {
  flex: none;
  width: var(--portrait-size, 2rem);
  height: var(--portrait-size, 2rem);
  overflow: hidden;
  border-radius: 50%;
  background: #cdeaf5;
}

.line { fill: none }
.ink { fill: var(--ink); stroke: none }
.stick { stroke-width: 4 }
.freckles { stroke: #c96a3c; stroke-width: 2 }

.wand { transform-origin: 68px 108px }

@media (prefers-reduced-motion: no-preference) {
  :global(.casting) .wand { animation: wave 0.4s ease-in-out infinite alternate }
}

@keyframes wave {
  from { rotate: -14deg }
  to { rotate: 10deg }
}
