.stage {
  position: relative;
  overflow: hidden;
  background: linear-gradient(var(--grass) 55%, #93c86b);
  container-type: inline-size;
  scroll-margin: 0.5rem;
}

.sky {
  position: relative;
  display: flex;
  align-items: flex-start;
  gap: 0.9rem;
  height: 9.5rem;
  padding: 0.9rem 0.9rem 0;
  background: linear-gradient(#9ed8f2, #e3f5f7);
}

.farm { position: absolute; inset: 0; width: 100%; height: calc(100% + 1px) }

.reader {
  position: relative;
  flex: none;
  align-self: flex-end;
  width: clamp(4.5rem, 14cqw, 7rem);
  margin-bottom: -0.9rem;
}

.bubble {
  position: relative;
  display: grid;
  gap: 0.1rem;
  min-width: 0;
  max-width: 27rem;
  margin-top: 0.5rem;
  padding: 0.6rem 1rem;
  border: 2px solid var(--ink);
  border-radius: 1.1rem;
  background: white;
}

.bubble::before {
  content: "";
  position: absolute;
  top: 2.2rem;
  left: -0.5rem;
  width: 0.85rem;
  height: 0.85rem;
  border: solid var(--ink);
  border-width: 0 0 2px 2px;
  background: inherit;
  rotate: 45deg;
}

.bubble small { color: #64566a; font-size: 0.85rem; line-height: 1.3 }

.caption { display: flex; flex-wrap: wrap; align-items: center; justify-content: space-between; gap: 0 0.8rem }
.caption button { display: flex; align-items: center; gap: 0.25rem; font-size: 0.8rem }

.bubble strong,
.incantation {
  margin: 0;
  font: 700 clamp(1rem, 3cqw, 1.35rem) / 1.3 var(--font-heading);
}

.incantation { font-style: italic }
.incantation del { color: #7c7080; font-size: 0.65em; font-weight: 400 }
.incantation ins { color: var(--fail); text-decoration: none }
[data-mood="alarmed"] .bubble strong { color: var(--fail) }
[data-mood="pleased"] .bubble strong { color: var(--pass) }

.field { position: relative; display: block; width: 96%; margin: 0.6rem auto 0.2rem; overflow: visible }

.request {
  --token-size: 1.9rem;
  display: flex;
  align-items: center;
  gap: 0.6rem;
  width: fit-content;
  max-width: 94%;
  margin: 0 auto 0.6rem;
  padding: 0.2rem 1rem;
  border-radius: 1.2rem;
  background: #fdf6e3d9;
  font-size: 0.85rem;
  font-weight: 600;
}

.shadow { fill: #2c5a1e30 }
.glow { fill: #fffbd0b0; stroke: white; stroke-width: 2.5; stroke-dasharray: 7 6; opacity: 0 }
.matched .glow { opacity: 1 }
.sparks { stroke: white; stroke-width: 5; stroke-linecap: round; opacity: 0 }
.body { transform-origin: 50px 96px }
.sparks { transform-origin: 50px 50px }
.gone { opacity: 0 }

@container (width < 30rem) {
  .sky { gap: 0.6rem; padding: 0.2rem 0.5rem 0 }
  .bubble { padding: 0.4rem 0.7rem }
  .bubble::before { top: 2.9rem }
  .incantation { font-size: 0.95rem }
}

/* On a laptop, the field gives way so that the verdict fits under the theater. */
@media (width >= 60rem) and (height < 56rem) {
  .field:has(+ .request) { max-height: max(9rem, 100dvh - 30.5rem) }
}

/* On a phone that's held sideways, the stage fits the window, and the field has the room that's left.
   victory.css has this query too. */
@media screen and (width >= 30rem) and (height < 28rem) {
  .stage { display: flex; flex-direction: column; height: min(100svh - 1rem, 23rem) }
  .sky { flex: none; height: auto; min-height: 5.5rem; padding: 0.3rem 0.6rem 0 }
  .reader { width: 4.2rem; margin-bottom: -0.5rem }
  .bubble { max-width: none; margin: 0; padding: 0.25rem 0.8rem }
  .bubble::before { top: 1.6rem }
  .bubble strong, .incantation { font-size: 1.05rem }
  .field { flex: 1; min-height: 0; margin-block: 0.2rem }
  .request { --token-size: 1.4rem; margin-bottom: 0.3rem; padding: 0.1rem 0.8rem }
}

@media (prefers-reduced-motion: no-preference) {
  .actor {
    --move: calc(var(--beat) * 0.55);
    transition: translate var(--move) ease-in-out, scale var(--move) ease-in-out, opacity var(--move);
  }

  .matched .glow { transition: opacity calc(var(--beat) * 0.2) var(--move) }
  .body { animation: appear 0.35s cubic-bezier(0.3, 1.6, 0.6, 1); transition: scale var(--move) }
  .gone .body { scale: 0.2 }
  .sparks { animation: burst 0.45s ease-out }
  [data-mood="pleased"] .actor :global(.creature) { animation: hop 0.3s 0.3s 6 alternate ease-out }
  [data-mood="alarmed"] .reader { animation: tremble 0.09s 10 alternate }
}

@keyframes appear { from { scale: 0 } }
@keyframes burst { from { opacity: 1; scale: 0.4 } to { scale: 1.15 } }
@keyframes hop { to { translate: 0 -14px } }
@keyframes tremble { from { rotate: -3deg } to { rotate: 3deg } }
