# Too Many Ducks

Too Many Ducks is a puzzle game. You write find-and-replace charms for a row of farm animals, and
then hear them misread by an apprentice who always confuses the same two words. There are sixteen
puzzles, and an open field where any spell can be cast on any row. You can also set a puzzle for a
friend.

It's a web page of HTML and SVG, written in Stet, with no server of its own.

## Your first puzzle

You need Stet, and Node 22.15 or later. Run this in the project's folder:

    stet run --watch

1. Open http://127.0.0.1:8080. A new player starts at **No more hens**, which asks you to turn every
   hen into a duck.
2. Press **hen** in the tray at the foot of the spellbook. It goes on the left of the first charm.
3. Press the charm's right side, which says "nobody", and then press **duck**.
4. Press **Cast the spell**. The hens on stage turn into ducks one by one, and the tests say "All
   121 rows came out right."
5. When the parade ends, a banner gives you a gold rosette, and says "The spell holds! 1 charm.
   That’s as short as the wizard’s own." The **Puzzles** button shows 1/16.

You can also type an animal's first letter, and drag charms into order. If a test fails, it's played
on the stage. The chart below has a column for every step, and dragging along it rewinds the parade.

## Testing and releasing

    stet test       # add --scripts for those in test/, which need Python 3
    stet prove
    stet release    # writes the site to site/dist

Serve site/dist at the top of a site, with index.html as the answer to /field and /puzzles/….

## The rules

A rule that's marked † must always hold, whatever else is changed.

### Spells

- A spell has up to 12 charms, with up to 4 animals on a side. A charm with nothing to find is
  unfinished. It never applies, and isn't counted.
- Each step uses the first applicable charm at its leftmost match, and changes nothing else.
- A spell that hasn't stopped is called off when it repeats a row, has more than 120 animals, or has
  taken 400 steps.
- An apprentice makes the same mistake every time, on both sides of every charm. Pip says "moose"
  for "goose", Marigold swaps "cat" and "rat", and Bram swaps "duck" and "hen". The animals in the
  field and the requested row aren't affected.
- A spell passes only if it stops with exactly the requested row on every test, whoever reads it.
  The wizard always reads too, or a swap could be beaten just by writing the wrong word.

### The sixteen puzzles

They can be played in any order. Each is tested on its four rows on show, and on its barn, which has
every row that fits the story, from one animal up to the longest. Wherever that depends on where an
animal stands, the request says so.

| Puzzle | Its rows | Longest |
|-|-|-:|
| No more hens, A bad influence | Ducks, hens and pigs | 4 |
| Too many ducks | Ducks and pigs | 6 |
| Ducks first, A single goose | Ducks and hens | 6 |
| Not enough ducks, Eggs for breakfast | A goose, then any ducks | 13 |
| Moose on the loose | Moose | 8 |
| One friend each | A goose, then any ducks, hens and geese | 5 |
| Back of the line | A cat, then ducks and hens, with at least one bird | 7 |
| A single cat | Ducks, hens and cats, with at least one cat | 4 |
| The rat catcher | A cat, then any ducks and rats | 7 |
| Times tables | Cats, then hens, with at least one of each | 8 |
| The election | Ducks and hens, with more ducks | 7 |
| Follow the leader | A goose and a duck, then any ducks and hens | 8 |
| About face | A cat, then any ducks and hens | 7 |

### Par, rosettes and best spells

- Every puzzle shows its par from the start. A spell that passes wins a rosette, which is gold
  exactly when the shortest win has no more finished charms than par.† Follow the leader's par is 5,
  though it can be won in 4, since beating the wizard is a treat.
- Each puzzle keeps its best spell exactly as it was cast. That's the win with the fewest finished
  charms, and the latest on a tie. Only a winning cast on that puzzle changes it, from any tab.
- A win counts only for the very puzzle that was won, and no rosette or best spell is lost or made
  worse.†
- **My best spell** puts that spell in the book, and doesn't cast it.
- A puzzle that has a rosette but no best spell keeps its next win, whatever its length. So a
  rosette can be gold while the best spell is longer than par.

### Saving, tabs and Undo

- Spells, rosettes, friends' puzzles and the setter's one draft are saved in the browser. Two tabs
  on the same puzzle show the same spell, and every tab shows the same draft.
- The open field's spell and starting row are kept only in its address, which can be shared as a
  link. If part of a link can't be read, or is too large, the field says so.
- Undo takes back the latest edit to the spell, the field's starting row or the setter's rows on
  show, and nothing else.† That's so whichever tab made it, and Redo restores it. Adding or erasing
  an animal is one edit, and so is adding or removing a row, or pressing **My best spell**.
- Undo, Redo and Clear leave the setter's title, request, apprentices, barn and par alone.
- An edit stops the parade, and moving the cursor doesn't. If Undo or **My best spell** brings back
  the spell that was last cast, its verdict shows again.

### Setting a puzzle

**Set a puzzle** is in the Puzzles menu, and wins no rosette. You write a spell, and give the
following.

- The title has 1 to 40 characters, and the request has 1 to 200. They're plain text, and are sent
  exactly as typed, but all spaces counts as empty. A character is a Unicode code point, so 🦆 is
  one, and a flag is two.
- You can choose any of the apprentices.
- One to four different rows go on show, with 1 to 12 animals each. An empty or repeated row is
  refused, and not skipped.
- A barn is optional. It has a beginning of up to two animals, the kinds that may follow, and how
  many may, up to 10. It holds every such row that isn't empty or on show, shortest first.
- Par starts at "Same as my spell", which is your count of finished charms. You can choose 1 to 12
  instead, since no puzzle can be won in 0. The choice is saved with the draft.

There can be 150 tests in all. Each requests the row that your spell leaves when the wizard reads
it.

A cast earns **Copy puzzle link** if the wizard stops on every test, leaves at most 24 animals on
each and changes at least one, and every chosen apprentice passes them all. Otherwise it says why,
and puts any row that's to blame on stage. It blames the rows first, then the wizard, and then an
apprentice.

The link is offered only while the spell, rows, barn and apprentices are as they were cast, and a
reload calls for another cast. It carries the words and the par that are on screen when it's
copied.†

Any link that the game gives can be won in its par, whoever of its readers reads.† So a chosen par
that's below your count of finished charms gets no link. The screen says so, and leaves the choice
as it is. Raising the par brings the link back without another cast.

### Links and friends' puzzles

- A puzzle's link holds the whole puzzle and none of the spell, and doesn't tell whether its par was
  chosen or counted. Once it's been sent, it goes on opening the same puzzle.†
- A friend gets exactly the puzzle that was set, or is told that the link is broken.† A link that's
  cut short, unreadable or past the limits opens no puzzle, and saves nothing.
- The puzzle plays like the sixteen, by the par in its link, with a blank book, all seven animals,
  no hint and no Next puzzle button. Its banner speaks of the setter's par, and never of their
  spell. It doesn't count toward the sixteen or their ending.
- Two links are the same puzzle exactly when their words, readers, tests, rows on show and par are
  the same. The order of the rows on show matters, and the way in which the barn was described
  doesn't.
- A puzzle arrives when its link is first opened. **From friends** lists it with its par, latest
  arrival first, and its link can be copied again. Opening it again doesn't move it up. A list that
  an earlier version saved keeps its order, below the rest, and a damaged entry spoils no other.
- Opening one friend's puzzle never costs a player another.† Those that open together are each
  listed once, in any order, above the earlier ones.
- A win lists its puzzle if it's missing, as a new arrival. A puzzle that there's no room to save
  gets a warning, and is listed only in its own tab until a win or another visit saves it.
- After any link is copied, "Copied" shows beside the button, only while that link is on offer.† It
  covers nothing. It also goes when another link is copied, and only a new copy brings it back.

## What's in sight

In a window of at least 960×512, the charms scroll inside the book, and the stage stays still.

- After a cast, and at each step that's played or wound to, the charm that's being read is in sight
  with at least four others, or with all of a shorter spell. That never moves the cursor or the
  focus.
- Moving the cursor or making an edit brings the cursor's side into sight, but removing a charm or
  editing a setter's rows leaves the book where it is. If the parade is still playing, the book goes
  back to it at its next step.
- The request and the habits stay above the book, and scroll by themselves if five charms need the
  room.
- At 1366×650, a cast leaves its whole verdict in sight, with the stage and five charms.

In a smaller window, such as a phone's, a cast brings the stage into view, and the book doesn't
follow the parade. A window that's at least 480 wide and under 448 tall is taken for a phone that's
held sideways. On one, a cast leaves the whole speech bubble, the animals and any requested row in
sight to the end of the parade, and the winner's banner goes below them. The choice of reader, the
chart and the verdict may need a scroll.

At every size, the badge for a misread animal never covers another animal, or its own one's face.
With forced colors, light or dark, whatever is chosen has the same colors as the rest, and a thick
frame.

## Known limits

- Stet's pages are experimental, and this one has only been tried in Chromium.
- If the browser is killed, the last few seconds of play can be lost, and at worst a minute.
- If two tabs save a spell, a win or the draft within a few milliseconds, one change can be lost.
- A browser has room for about 200 of the largest puzzles from friends, or over a thousand small
  ones. They can't be removed one by one.
- Damaged saved progress opens at 0/16, with no warning.
- A setter's spell is gone after Clear and leaving the screen.
- A tab that the browser had put to sleep sees all the edits that it missed as one, which Undo takes
  back and Redo restores together.
- A tab that runs an older version may stop saving the draft, and doesn't list puzzles that arrived
  in this one.
- An open-field link that's cut short can open as a shorter spell or row, or on the default row,
  with no warning.
- A puzzle link that's made by hand may be unwinnable, since it has no spell to check. Its checksum
  catches accidents, and not forgery.
- Anyone who decodes a puzzle link can read its barn and the requested rows.
- A puzzle link grows with its tests, from about 500 characters for 30 short ones to about 6,000.

## What's proved

These hold for every spell and row, and for friends' puzzles as well as the sixteen. The claims are
in site/src/rules, book/draft.stet and stage/speech.stet, and say nothing of a call that panics.

- **Parades.** Each step uses the first charm that applies, at its leftmost match, and changes
  nothing else. A parade always ends, is said to have stopped exactly when no charm applies, and is
  called off at the three limits and for nothing else.
- **Readers.** Each says a word in one way, wherever it stands. The wizard makes no mistakes, and
  each apprentice makes just their own. Every chapter lists the wizard, and an apprentice is listed
  only in their own chapter and at the fair.
- **Judging.** A spell wins exactly when it passes as the rules say. If it loses, the judge names a
  row and a reader that do fail. A closing remark is happy exactly when the parade has stopped on
  the requested row.
- **Rosettes and best spells.** Only a win changes a rosette, and only its own puzzle's. It's gold
  exactly when the shortest win is within par. A win becomes the best spell unless the one that's
  kept is shorter, and changes no other puzzle's. Neither is ever lost or made worse. That a best
  spell wins is checked each time that it's read.
- **Saved spells.** A spell that's kept, or written for a link, reads back the same. Keeping one
  leaves the others alone, and two puzzles never share a saved name.
- **Earning a link.** A cast earns one only if the wizard stops on every test with at most 24
  animals, changes at least one, and every reader passes. A refusal's reason is true of the row
  that's blamed. After that, the link is held back only for its title, its request or too low a par.
- **What a link holds.** It has the setter's words and par, and the readers and rows that were cast.
  It requests what the wizard leaves, and the setter's spell wins it within par. Its code opens as
  exactly that puzzle, or not at all if that's past the limits, which are checked each time that a
  link is offered. A code that's cut short never opens.
- **Arrivals.** A new puzzle goes above all those that its tab knows of, and the rest keep their
  order.
- **The spellbook.** It accepts just the spells that are within its limits, and holds them
  unchanged, though an empty one becomes one blank charm. No edit takes it past those limits.
  Writing or erasing changes only the side at the cursor. Adding, removing or moving a charm leaves
  the others as they were, and in order. Moving the cursor changes no charm.

The compiler also checks that only saved.stet and sound.stet use the browser's storage.

## What's only tested

The proofs rely on three jobs that are only tested: finding a puzzle's tests, requested rows and
readers; checking that a title, a request or a link is within its limits; and the page's own part,
which hands the rules what's on screen, shows their answers, and saves.

- **The puzzles.** Each of the sixteen is in the right chapter, and can be solved in its par, though
  a shorter spell may exist. If it starts with a spell of the wizard's, the apprentice ruins that.
  Its barn has just the rows in the table, and its request allows just those orders of animals, on
  rows of up to five. The 64 requested rows on show were worked out by hand, and every row is
  compared with a second version of the request.
- **Casting.** The page hands the judge the spell and the puzzle that are on screen, and shows a
  verdict only for those. Each win is recorded, and My best spell gives back the right spell and its
  count. The ending comes once all sixteen are solved, in any order, and never for a friend's
  puzzle. Tests play the first puzzle as it's given above, and the whole game.
- **The book and the stage.** The buttons, the keys and dragging make the right edit. Undo and Redo
  go through just the spells and rows that have been on screen, in two tabs too. The stage plays the
  chosen row in the chosen voice, and draws the right animals, chart, marks and figures. Tests check
  which words are spoken, and that each step makes a noise, but nobody has listened to either.
- **Saving.** Spells, wins and the draft reach the browser's storage and come back, with two tabs
  open too. Games, drafts and lists that earlier versions saved still open, and links and saved
  names keep their form, letter for letter.
- **Setting a puzzle.** A barn has the rows that its choices give, and the count that's shown. Small
  ones are compared with a second version of the rule. The readers are those that were chosen. A
  link is offered only for what was cast, with the words and the par that are on screen.
- **Links.** A copied link opens what was on screen, and an open-field link that can't be read gets
  a warning. A puzzle link is refused, and saves nothing, if it has a character changed, lost or
  added, or is just past any one limit. "Copied" is said only of the link on offer, and hides
  neither the button nor the verdict.
- **Friends' puzzles.** The banner has the right words. The list has old, new, damaged and unsaved
  entries in the right order, and a win lists a missing one. Links that open together are all
  listed: one test lands their saves in random orders, and a script opens four at once in Chromium,
  ten times.
- **What's in sight.** The book's scrolling is tested at 1366×650 and 1280×800, and the stage stays
  still at those sizes and at 390×800. Par and the verdict are checked at 1366×650, and the largest
  puzzle is set and played at that size and at 340×700. Tests also cover the badges, five sideways
  sizes down to 667×320 on every screen, and Chromium's two emulated palettes of forced colors.

## The code

| In site/src | |
|-|-|
| rules/ | The game's rules, with no vars or views. A puzzle that's being set is a `Setting`, and one that's been sent is a `Challenge` |
| book/ | The spellbook, the `Draft` that it edits, its scrolling, and Undo |
| stage/ | The parade, its playback and its chart |
| field/ | The open field, and its links |
| setter/ | The screen where a puzzle is set |
| friends/ | Opening, listing and copying friends' puzzles |
| art/ | The drawings |
| the top | A puzzle's screen, saving, sound, and the button that copies a link |

The three screens share workshop.stet, which draws the book and the stage, and performing.stet,
which plays and rewinds the parade. The page tests share helpers.tests, sight.tests and seen.tests.
The scripts in test/ drive Chromium themselves, for what a page test can't do.

The page uses Stet's look, icons, sortable list, undo, dialogs, tabs, toasts, tooltips and
shortcuts. It leaves extra/data_table, since the tests are buttons with pictures on them, in a fixed
order, and there's nothing to sort or filter. The setter's long list of them is a loop with
`row_height`. It leaves extra/panes, since the request and the book share their room by a rule, and
there's no divider to drag. "Copied" isn't a toast, since a toast can cover its button, and stays
after the link has changed.
