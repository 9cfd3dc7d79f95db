.record {
  display: flex;
  flex-wrap: wrap;
  gap: 0.6rem 1rem;
  padding: 0.7rem 0.9rem;
  background: var(--dusk);
  color: var(--moonlight);
}

.deck { display: grid; flex: none; place-content: center; gap: 0.3rem; margin-inline: auto }
.deck :global(.controls) { --gap: 0.15rem }
.figures { display: grid; margin: 0; font-size: 0.8rem; font-variant-numeric: tabular-nums; line-height: 1.3; text-align: center }
.figures b { color: white }

.well { flex: 1 1 16rem; padding: 0.35rem; border-radius: 0.7rem; background: var(--night) }
.well:has(:focus-visible) { outline: 2px solid var(--gold) }

.chart {
  --column: calc(100cqw / var(--columns));
  position: relative;
  max-width: calc(var(--columns) * 3rem);
  height: 5rem;
  container-type: inline-size;
}

.chart > * { position: absolute; inset: 0; width: 100%; height: 100% }
.chart svg { shape-rendering: crispEdges }
.rule { stroke: var(--night); stroke-width: 1; vector-effect: non-scaling-stroke }

/* The needle frames the present step, and dims the steps that are still to come. */
.chart .needle { left: calc(var(--column) * (var(--step) + 1)); width: auto; background: #2a1f4540 }

.needle::before {
  content: "";
  position: absolute;
  inset: -3px 100% -3px auto;
  width: calc(var(--column) + 2px);
  border: 2px solid white;
  border-radius: 0.3rem;
}

/* The slider is unseen. Its thumb is a column wide, so a press lands on the column under it. */
.chart input { margin: 0; padding: 0; appearance: none; opacity: 0; cursor: ew-resize; touch-action: pan-y }
.chart input::-webkit-slider-thumb { width: var(--column); height: 5rem; border: 0; appearance: none }
.chart input::-moz-range-thumb { width: var(--column); height: 5rem; border: 0 }

@media (width < 30rem) {
  .deck { display: flex; flex: 1 1 100%; align-items: center; justify-content: space-between }
  .deck :global(.controls) { --gap: 0; flex-wrap: nowrap }
  .figures { text-align: end }
}
