.spellbook { display: flex; flex-direction: column; padding: 0 }
.pages { position: relative; flex: 1; padding-top: 0.2rem; container-type: inline-size }

header { display: flex; align-items: center; padding: 0.6rem 0.7rem 0 1.1rem }
h2 { margin: 0 auto 0 0; font: 700 1.15rem var(--font-heading) }

.charms { gap: 0; margin: 0; padding: 0 0.4rem }
.charms > :global(li) { gap: 0; padding: 0; border: 0; background: none; box-shadow: none }

.charm {
  --token-size: min(2rem, 6.6cqw);
  display: grid;
  flex: 1;
  grid-template-columns: 1.3rem 1fr auto 1fr auto;
  align-items: center;
  gap: 0.2rem;
  padding: 0.2rem 0 0.2rem 0.15rem;
  border-radius: 0.7rem;
}

.due { background: #ffe9a0 }
.ordinal { font: 700 0.95rem var(--font-heading); text-align: center }

.slot {
  display: flex;
  align-items: center;
  gap: 0;
  min-width: 0;
  height: 2.6rem;
  padding: 0 0.2rem;
  border: 2px solid transparent;
  border-radius: 0.6rem;
  background: var(--paper-shade);
  touch-action: manipulation;
}

.slot:hover { border-color: var(--paper-edge) }
.slot[aria-pressed="true"] { border-color: var(--primary); background: white }
.slot em { order: 1; padding-inline: 0.3rem; color: #75664f; font-size: 0.9rem; font-weight: 400 }

/* This is the caret. */
.slot[aria-pressed="true"]::after { content: ""; flex: none; width: 2px; height: 1.6rem; background: var(--primary) }

@media (forced-colors: active) {
  .slot[aria-pressed="true"]::after { background: ButtonText }
}

.word { position: relative; display: flex; justify-content: flex-end }

/* A badge has room of its own, behind its animal, which faces right. In a full side that room shrinks,
   and the badge moves in over the animal's back. */
.word:has(.slip) { flex: 0 1 calc(var(--token-size) + 0.9rem) }

.slip {
  --token-size: min(0.9rem, 3.3cqw);
  position: absolute;
  z-index: 1;
  top: -0.6rem;
  left: 0;
  display: flex;
  border: 1px solid var(--fail);
  border-radius: 50% 50% 0 50%;
  background: white;
}

.add { margin: 0.2rem 0.7rem 0.5rem }

.rules { max-width: none; margin: 0.2rem 1.1rem 0; padding-bottom: 0.7rem; color: #75664f; font: italic 0.98rem / 1.35 var(--font-heading) }

footer {
  display: grid;
  gap: 0.6rem;
  padding: 0.6rem 1rem 0.9rem;
  border-top: 1px solid var(--paper-edge);
  border-radius: 0 0 1rem 1rem;
  background: var(--paper-shade);
}

.prompt { margin: 0; font-size: 0.82rem }
.cast { font-weight: 700 }

/* Where style.css pins the desk, the charms scroll between the header and the tray. */
@media screen and (width >= 60rem) and (height >= 32rem) {
  .spellbook { display: grid; grid-row: span 3; grid-template: subgrid / minmax(0, 1fr) }
  .pages { overflow-y: auto; scrollbar-width: thin; scroll-padding-block: 0.25rem }

  /* The last charm brings "Add a charm" into sight with it. */
  .charms > :global(li:last-child) .charm { scroll-margin-bottom: 2rem }
}

@media (width >= 60rem) and (height < 56rem) {
  header { padding-block: 0.35rem 0.2rem }
  .charm { --token-size: min(1.8rem, 6.6cqw); padding-block: 0.125rem }
  .slot { height: 2.125rem }
  .slip { top: -0.3rem }
  footer { gap: 0.4rem; padding-block: 0.25rem 0.4rem }
}
