@import "stet/look";

@palette { color: #5b45b0; gray: warm }

:root {
  --ink: #38263b;
  --night: #2a1f45;
  --dusk: #3b2d5e;
  --moonlight: #e4dbf7;
  --paper: #fdf6e3;
  --paper-shade: #f3e7c8;
  --paper-edge: #d9c7a0;
  --gold: #ffcf3f;
  --grass: #a6d47c;
  --pass: #1f7a4d;
  --fail: #b8322a;
  --radius: 0.7rem;
  --font-heading: "Iowan Old Style", "Palatino Linotype", Palatino, Georgia, serif;
}

html { background: var(--night) }

body {
  min-height: 100dvh;
  color: var(--ink);
  background: radial-gradient(90rem 40rem at 70% 0, #46346f, transparent) no-repeat var(--night);
}

.site { max-width: 84rem; margin-inline: auto; padding: 0 1rem 1rem; background: none }

.paper {
  padding: 0.9rem 1.1rem;
  border-radius: 1rem;
  background: var(--paper);
  color: var(--ink);
  box-shadow: 0 0.5rem 1.5rem #0005;
}

.gold { border-color: transparent; background: var(--gold); color: var(--ink); font-weight: 700 }
.gold:hover { background: #ffdf7a }

/* A dialog that's dressed as a scroll. */
dialog.scroll { background: var(--paper); color: var(--ink) }
dialog.scroll > header { display: flex; align-items: center; justify-content: space-between }
dialog.scroll h2 { margin: 0; font: 700 1.5rem var(--font-heading) }

/* The desk, where a spell is written, is beside the yard, where it's tried. */
.workshop { display: grid; grid-template-columns: 27rem minmax(0, 1fr); gap: 0.9rem }
.screen { outline: none }
.desk, .yard { display: flex; flex-direction: column; gap: 0.9rem }
.yard { align-self: start }
.spellbook { flex: 1 }

.brief { display: grid; gap: 0.4rem }
.brief h1 { margin: 0; font-size: 1.6rem; line-height: 1.15 }
.brief p { margin: 0 }

/* The desk is pinned inside the window, so its charms can scroll while the stage stays still. Its rows
   are the brief, and the book's header, charms and tray. The brief gives way if it has to, so that
   there's always room for five charms. book/scrolling.stet has this query too. */
@media screen and (width >= 60rem) and (height >= 32rem) {
  .desk {
    --five-charms: 15.5rem;
    position: sticky;
    top: 0.5rem;
    display: grid;
    grid-template: minmax(0, auto) auto minmax(var(--five-charms), 1fr) auto / minmax(0, 1fr);
    gap: 0;
    max-height: calc(100dvh - 4rem);
  }

  .desk > .brief { margin-bottom: 0.9rem; overflow-y: auto; scrollbar-width: thin }
}

/* On a laptop, all that's on the desk is set closer, so that the brief fits above five charms. */
@media (width >= 60rem) and (height < 56rem) {
  .desk { --five-charms: 12.4rem }
  .desk > .brief { gap: 0.25rem; margin-bottom: 0.5rem; padding-block: 0.6rem 0.45rem; line-height: 1.3 }
  .brief h1 { font-size: 1.3rem }
}

/* In one column, the parade comes between the request and the spellbook. */
@media (width < 60rem) {
  .site { padding-inline: 0.5rem }
  .workshop { grid-template-columns: minmax(0, 1fr); gap: 0.6rem }
  .desk, .yard { display: contents }
  .spellbook { order: 1 }
  .trials { order: 2 }
}

/* With forced colors, Stet's look exempts whatever is chosen, and gives it the text color for a
   highlight, which clashes with our backgrounds. So here it's colored like the rest, and gets a frame. */
@media (forced-colors: active) {
  [aria-pressed="true"], [aria-selected="true"] {
    position: relative;
    forced-color-adjust: auto;
    border-color: Highlight !important;
    background: ButtonFace !important;
    color: ButtonText !important;
  }

  :is([aria-pressed="true"], [aria-selected="true"])::before {
    content: "";
    position: absolute;
    inset: 0;
    border: 3px solid Highlight;
    border-radius: 0.45rem;
  }
}
