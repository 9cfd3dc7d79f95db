# Reviews

## 2027-01-09, at 00835d7

**No bug found.**

### What was tried

All of it was on the built site, in Chromium, with phones only as small windows.

- 220 random drafts, with barns, apprentices and chosen pars, against a separate model of the rules.
  The same 82 earned a link, each with the model's rows and par, and the setter's spell won gold by each.
- All sixteen puzzles in order. Spells that stop, loop, explode, empty the row or reach step 400.
- Wins above, at and below a friend's par, a worse win after a better one, and My best spell after Clear
  and a reload. Choosing Par by keyboard after a cast.
- Titles and requests with emoji, quotes, markup, control characters and line breaks, and typing by an IME.
- Links that were cut short, added to, or made by hand past the limits.
- Two tabs, going Back to a page that another tab had changed, full storage, and a killed browser.
- A puzzle of 131 tests with 24 animals requested, at 1366×650, 960×512 and 340×700. The slowest cast
  that was tried, with four readers, took about a second. With 200 large puzzles saved, the menu opened
  in under one.

### For the owner to decide

README.md allows each of these, or doesn't rule it out, but a player could be hurt by it.

1. **Friends' links that are opened together can be left off From friends.** Four were opened at once
   in four tabs. In four tries out of four, only two or three were listed, with no warning. It's
   README.md's limit on two tabs saving within a few milliseconds, but here it takes no quick fingers.
   Winning a missing puzzle doesn't list it, so once its tab is closed, it and its rosette can be reached
   only by the link. Opening the link again lists it.
2. **A setter's rows can't be had back, and Ctrl+Z in a row changes the spell.** Type the spell `dh-hd`,
   click a row on show, type `p`, and press Ctrl+Z. The pig stays, and the spell becomes `dh-h`. Redo
   mends that, but nothing brings back a row that was removed.
3. **An open-field link that's cut short can open as something else, with no warning.**
   `/field?spell=gd-ddg.g-&row=gdd&reader=pip`, cut to `/field?spell=gd-ddg`, shows one charm, read by
   the wizard, on a cat and a duck. That row is the field's default, and was never in the link.
4. **A win can be lost.** A browser that was killed a second after a win came back with 0/16, though
   after ten seconds the win was kept. With storage full, the page says that it couldn't save, and the win
   is gone after a reload. No friend's puzzle can be removed to make room.
5. **Damage to the saved progress takes every rosette, with no warning.** With its last character cut off
   by hand, the game opens at 0/16, though it still offers the best spells that won them.
6. **A hand-made link opens with no sign that it may be unwinnable.** One was tried that has par 1, and
   requests a hen for a duck, a goose for two, and 24 animals for three.

## 2027-01-09, at 120b862

A second review, of what the first didn't try. **One small bug was found, in what's drawn.** No wrong
verdict, rosette or link was seen.

### The bug

**In a light high-contrast theme, the chosen row is shown without its count, and so reads as another row.**

- **Input:** Turn on forced colors with a light palette, as in Windows' high contrast. Here that was
  Chromium's emulation of `forced-colors: active`. Open Moose on the loose, and look at test 1, which is
  the chosen one.
- **Right answer:** "1", two moose, an arrow, "12×" and a duck, as in the usual colors. The test requests
  twelve ducks, and the tests that aren't chosen do show their counts in this theme.
- **What it did:** It showed two moose, a gap and one duck. The number, the arrow and "12×" are white on
  white. The stage's "Requested" is right, so the two disagree. On the setter's screen, the chosen row on
  show does the same: `dhdhdddddddd` looks like `dhdh`, a gap and one duck.

### What was tried

All of it was on the built site, in Chromium. Touch, phones and themes were emulated.

- 2,100 random keys, clicks and reloads in two tabs, on two of the sixteen and a friend's puzzle, with 138
  wins. After each, the stage, figures, marks, verdict, saved spell, saved win and best spell agreed with
  a separate model. So did the animals as drawn, at 72 places that were picked on the chart.
- Moving charms by finger, by taps and by keys. Editing, removing or clearing while one is held, and
  another tab's edit during a drag. Keys in dialogs and choices, and after a button is disabled.
- The five charms in sight, on all four kinds of screen, at nine sizes from 960×512 to 1920×1080. With a
  mouse that always held. With touch, in the shorter windows, one of the five can be clipped. That was by
  3 pixels at 1366×650, where it can still be read.
- Setting, copying and winning a puzzle by touch, and a phone's list of 126 tests with long requested rows.
- Three earlier versions, each left open beside this one. No win or par was lost, and the draft from before
  par could be chosen gave the same link.
- Blocked storage, no clipboard, going offline, a frozen tab, odd addresses, and quick edits in the open
  field. A cast of 126 long tests with three readers took about 3 seconds, on a processor slowed six times.

### For the owner to decide

The first review's six still stand, since no code has changed. These are new.

1. **On a phone that's held sideways, a cast hides what the reader says.** At 844×340, cast `h-p` on No more
   hens. The animals and the chart are in sight, but the speech bubble is wholly above the window, and the
   verdict is far below it. So no words say that the spell failed, and an apprentice's misreading isn't
   seen either. README.md says that a cast brings the stage into view, but here it's taller than the window.
2. **A setter's spell is easily lost for good.** Cast it for a link, press Clear, visit the open field and
   go Back. The book is blank, and Undo is disabled. The link holds none of the spell, and the setter's
   screen has no My best spell.
3. **A setter's tab that was left open from the previous version stops saving** once a newer tab chooses
   a par. It says "Your changes couldn't be saved on this device", and not that it's out of date. After a
   reload, the edits that were made in it are gone.
