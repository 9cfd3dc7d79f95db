.victory {
  position: absolute;
  inset: auto 0 0.4rem;
  display: flex;
  align-items: center;
  gap: 0.7rem;
  width: min(34rem, 96%);
  margin-inline: auto;
  padding: 0.45rem 0.6rem 0.45rem 0.9rem;
  border-radius: 1rem;
  background: var(--night);
  color: var(--moonlight);
  box-shadow: 0 0.2rem 0.8rem #0005;
}

.prize { display: flex; font-size: 2.1rem }
p { display: grid; flex: 1; margin: 0; font-size: clamp(0.72rem, 2.4cqw, 0.85rem); line-height: 1.2 }
b { color: white; font: 700 1.35em var(--font-heading) }

/* Where stage.css fits the stage to a sideways phone, the banner has its own room, and hides nothing. */
@media screen and (width >= 30rem) and (height < 28rem) {
  .victory { position: static; margin-bottom: 0.3rem; padding-block: 0.2rem }
}

@media (prefers-reduced-motion: no-preference) {
  .victory { animation: rise 0.5s cubic-bezier(0.3, 1.4, 0.6, 1) }
}

@keyframes rise { from { translate: 0 130% } }
