# Reviews

## 2027-01-09, at 00835d7

**No bug found.**

### What was tried

All of it was on the built site, in Chromium, with phones only as small windows.

- 220 random drafts, with barns, apprentices and chosen pars, against a separate model of the rules.
  The same 82 earned a link, each with the model's rows and par, and the setter's spell won gold by each.
- All sixteen puzzles in order. Spells that stop, loop, explode, empty the row or reach step 400.
- Wins above, at and below a friend's par, a worse win after a better one, and My best spell after Clear
  and a reload. Choosing Par by keyboard after a cast.
- Titles and requests with emoji, quotes, markup, control characters and line breaks, and typing by an IME.
- Links that were cut short, added to, or made by hand past the limits.
- Two tabs, going Back to a page that another tab had changed, full storage, and a killed browser.
- A puzzle of 131 tests with 24 animals requested, at 1366×650, 960×512 and 340×700. The slowest cast
  that was tried, with four readers, took about a second. With 200 large puzzles saved, the menu opened
  in under one.

### For the owner to decide

README.md allows each of these, or doesn't rule it out, but a player could be hurt by it.

1. **Friends' links that are opened together can be left off From friends.** Four were opened at once
   in four tabs. In four tries out of four, only two or three were listed, with no warning. It's
   README.md's limit on two tabs saving within a few milliseconds, but here it takes no quick fingers.
   Winning a missing puzzle doesn't list it, so once its tab is closed, it and its rosette can be reached
   only by the link. Opening the link again lists it.
2. **A setter's rows can't be had back, and Ctrl+Z in a row changes the spell.** Type the spell `dh-hd`,
   click a row on show, type `p`, and press Ctrl+Z. The pig stays, and the spell becomes `dh-h`. Redo
   mends that, but nothing brings back a row that was removed.
3. **An open-field link that's cut short can open as something else, with no warning.**
   `/field?spell=gd-ddg.g-&row=gdd&reader=pip`, cut to `/field?spell=gd-ddg`, shows one charm, read by
   the wizard, on a cat and a duck. That row is the field's default, and was never in the link.
4. **A win can be lost.** A browser that was killed a second after a win came back with 0/16, though
   after ten seconds the win was kept. With storage full, the page says that it couldn't save, and the win
   is gone after a reload. No friend's puzzle can be removed to make room.
5. **Damage to the saved progress takes every rosette, with no warning.** With its last character cut off
   by hand, the game opens at 0/16, though it still offers the best spells that won them.
6. **A hand-made link opens with no sign that it may be unwinnable.** One was tried that has par 1, and
   requests a hen for a duck, a goose for two, and 24 animals for three.
