# Too Many Ducks

A puzzle game. You write find-and-replace charms for a row of farm animals, and then hear them
misread by an apprentice who always confuses the same two words. There are sixteen puzzles, and an
open field where any spell can be cast on any row and shared as a link. You can also set a puzzle of
your own, and send it to a friend.

It's a web page of HTML and SVG, written in Stet. Stet's pages are experimental, and this one has
only been tried in Chromium.

    stet run --watch    # serves it at http://127.0.0.1:8080, and needs Node 22.15 or later
    stet test           # with --scripts, it needs Python 3 for the scripts in test/
    stet prove
    stet release        # writes the site to site/dist

Serve it at the top of a site, with index.html as the answer to /field and /puzzles/….

## Playing

Choose a side of a charm, and pick animals from the tray or type their first letters. Drag the charms
into order, and press **Cast the spell**. If a test fails, it's played on the stage. The chart under
the stage has a column for every step, and dragging along it rewinds the parade.

A spell that passes wins a rosette, which is gold if it has no more charms than the puzzle's par.
**My best spell** brings back your shortest win, so it's safe to clear the book and try for better.
Puzzles can be played in any order. Your spells and rosettes are saved in the browser. The open
field's spell and starting row are kept only in its address, and Undo covers both. If part of a
link can't be read, or is too large, the field says so.

Saving has three limits. If the browser is killed, the last few seconds of play can be lost, and at
worst a minute. If two tabs save a spell, a win or the draft within a few milliseconds, one of the two
changes can be lost. And a browser has room for about 200 of the largest puzzles from friends, or over a
thousand small ones. They can't be removed one by one.

## The rules

From the brief:

- Each step uses the first applicable charm at its leftmost match, and changes nothing else.
- An apprentice's mistake is the same every time.
- A spell passes only if it stops with exactly the requested row on every test.

Decided here:

- An apprentice misreads both sides of every charm. The animals in the field and the requested row
  aren't affected. Pip says "moose" for "goose", Marigold swaps "cat" and "rat", and Bram swaps
  "duck" and "hen".
- A spell has to pass as the wizard reads it too. Otherwise a swap could be beaten just by writing
  the wrong word.
- Each of the sixteen is tested on its four rows on show, and those in its barn, which the table below
  gives.
- Every puzzle shows its par from the start.
- A spell that hasn't stopped is called off, and fails, when it repeats a row, has more than 120
  animals, or has taken 400 steps.
- A spell has up to 12 charms, with up to 4 animals on a side. A charm with nothing to find never
  applies, and isn't counted.
- Follow the leader's par is 5, though it can be won in 4, since beating the wizard is a treat.
- Two tabs on the same puzzle show the same spell. Undo takes back the latest change, whichever tab
  made it.
- Each puzzle keeps its best winning spell, exactly as it was cast. That's the one with the fewest
  finished charms, and the latest on a tie. Only a winning cast on that puzzle changes it, from any tab.
- **My best spell** puts it in the book, as one edit that Undo takes back, and doesn't cast it. If it's
  the spell that was last cast, its verdict shows again, as it does after Undo.
- A puzzle that was won before best spells were kept has none until its next win, which is kept
  whatever its length. So a rosette can be gold while the best spell is longer than the wizard's.
- In a window of at least 960×512, the charms scroll inside the book, and the stage stays still. After
  a cast, and at each step that's played or wound to, the charm that's being read is in sight with at
  least four others, or with all of a shorter spell. That never moves the cursor or the focus.
- At 1366×650, a cast leaves its whole verdict in sight, with the stage and five charms.
- The badge for a misread animal never covers another animal, or its own one's face.
- There, moving the cursor or making an edit brings the cursor's side into sight, except that removing
  a charm leaves the book where it is. An edit stops the parade. Moving the cursor doesn't, so the book
  goes back to the parade at its next step.
- The request and the habits stay above the book, and scroll by themselves if five charms need the room.
- In a smaller window, such as a phone's, a cast brings the stage into view, and the book doesn't
  follow the parade.
- On a phone that's held sideways, which is a window at least 480 wide and under 448 tall, a cast leaves
  the whole speech bubble, the animals and any requested row in sight to the end of the parade. The
  winner's banner goes below them. The choice of reader, the chart and the verdict may need a scroll.
- With forced colors, light or dark, whatever is chosen has the same colors as the rest, and a thick frame.

A barn has every row that fits the puzzle's story, from one animal up to the longest. Wherever that
depends on where an animal stands, the request says so.

| Puzzle | Its rows | Longest |
|-|-|-:|
| No more hens, A bad influence | Ducks, hens and pigs | 4 |
| Too many ducks | Ducks and pigs | 6 |
| Ducks first, A single goose | Ducks and hens | 6 |
| Not enough ducks, Eggs for breakfast | A goose, then any ducks | 13 |
| Moose on the loose | Moose | 8 |
| One friend each | A goose, then any ducks, hens and geese | 5 |
| Back of the line | A cat, then ducks and hens, with at least one bird | 7 |
| A single cat | Ducks, hens and cats, with at least one cat | 4 |
| The rat catcher | A cat, then any ducks and rats | 7 |
| Times tables | Cats, then hens, with at least one of each | 8 |
| The election | Ducks and hens, with more ducks | 7 |
| Follow the leader | A goose and a duck, then any ducks and hens | 8 |
| About face | A cat, then any ducks and hens | 7 |

## Puzzles for friends

**Set a puzzle** is in the Puzzles menu. You write a spell, and give:

- A title of 1 to 40 characters, and a request of 1 to 200, both plain text.
- Any of the apprentices. The wizard always reads too.
- One to four different rows to show, of 1 to 12 animals.
- Perhaps a barn, which has a beginning of up to two animals, the kinds that may follow, and how many
  may, up to 10. It holds every such row that isn't empty or on show, shortest first.
- A par. It starts at "Same as my spell", which is your count of finished charms, or you can choose a
  number up to 12.

There can be 150 tests in all. Each requests the row that your spell leaves when the wizard reads it.
The draft is saved in the browser, with its choice of par, which Undo and Clear leave alone.

A cast earns **Copy puzzle link** if the wizard stops on every test, leaves at most 24 animals on each
and changes at least one, and every chosen apprentice passes them all. Otherwise it says why, and puts
any row that's to blame on stage. The link is offered only while the spell, rows, barn and apprentices
are as they were cast, and it carries the words and the par that are on screen. It holds the whole
puzzle and none of the spell, and doesn't tell whether its par was chosen or counted. Setting a puzzle
wins no rosette.

The link opens a puzzle that plays like the sixteen, with a blank book, all seven animals and no hint.
Its banner speaks of the setter's par, and never of their spell. It's then listed under **From friends**
with its par, latest arrival first, and its link can be copied again. These puzzles don't count toward
the sixteen or their ending. Two links are the same puzzle exactly when their words, readers, tests,
rows on show and par are the same. A link that's cut short, unreadable or past the limits opens no
puzzle, saves nothing, and says so.

These must always hold:

- Any puzzle link that the game gives can be won in its par, whoever of its readers reads.
- A friend gets exactly the puzzle that was set, or is told that the link is broken.
- A win counts only for the very puzzle that was won, and no rosette or best spell is lost or made worse.
- A link carries the par that's on screen when it's copied.
- A friend's rosette is gold exactly when their shortest win has no more finished charms than that par.
- A link that has been sent goes on opening the same puzzle.
- Opening one friend's puzzle never costs a player another.
- Undo takes back the latest edit to the spell or the rows, and nothing else.
- The screen says that a link was copied only while that's the link on offer.

Decided here:

- **A chosen par that's below your count of finished charms gets no link,** since nothing shows that
  the puzzle can be won in it. The screen says so, and leaves the choice as it is. Raising the par brings
  the link back without another cast. The choices start at 1, since no puzzle can be won in 0.
- A character is a Unicode code point, so 🦆 is one, and a flag is two. Words are sent exactly as they
  were typed, but a title or a request that's all spaces counts as empty.
- The rows on show are numbered, so the same rows in another order make another puzzle. Two barns that
  hold the same rows make the same one, however they were described.
- A row on show that's empty or repeated is refused, and not skipped.
- If several things are wrong, a cast blames the rows first, then the wizard, and then an apprentice.
- A puzzle arrives when its link is first opened. Opening it again doesn't move it up the list. Those
  that open together are each listed once, in any order, above the earlier ones.
- A win lists its puzzle if it's missing, as a new arrival. A puzzle that there's no room to save gets a
  warning, and is listed only in its own tab until a win or another visit saves it.
- A friend's puzzle has no Next puzzle button.
- After a copy, "Copied" is shown beside the button, and covers nothing. It goes when the link changes or
  goes, or another is copied, and only a new copy brings it back. That's so in the open field too.
- There's one draft, which every tab shows. After a reload, it has to be cast again to earn its link.
- Undo and Redo cover the spell and the rows on show, one edit at a time, whichever tab made it. Adding
  or erasing an animal is an edit, and so is adding or removing a row. They leave the title, request,
  apprentices, barn and par alone. A tab that the browser had put to sleep sees all the edits that it
  missed as one, which Undo takes back and Redo restores together.

**A link that's made by hand may be unwinnable,** since it has no spell to check. Its checksum catches
accidents, and not forgery. Anyone who decodes a link can read its barn and the requested rows. A link
grows with its tests, from about 500 characters for 30 short ones to about 6,000.

## What's proved

These hold for every spell and every row, and for friends' puzzles as well as the sixteen. The claims are in
site/src/rules, site/src/book/draft.stet and site/src/stage/speech.stet. They say nothing of a call that
panics, and three jobs that they rely on are only tested:

- Finding a puzzle's tests, requested rows and readers. That includes the rows in a barn, their count,
  and the apprentices that a setter has chosen.
- Checking that a title, a request or a link is within its limits.
- The page's part: handing the rules what's on screen, showing their answers, and saving in the browser.

Casting a spell:

- Every step in a parade's record uses the first charm that applies, at its leftmost match, and
  leaves the animals on either side as they were.
- Working out a parade always ends. It's said to have stopped exactly when no charm applies. It never
  goes on past a repeated row, a row of more than 120 animals, or step 400, and is called off for
  nothing else.
- A reader says each word in one way, wherever it stands in a spell. The wizard makes no mistakes,
  and each apprentice makes just the one that's given above.
- Every chapter lists the wizard as a reader. An apprentice is listed only in their own and at the fair.
- A spell wins exactly when it stops within the limits on the requested row, on every test and for
  every reader. If it loses, the judge names a row and a reader that do fail.
- A reader's closing remark is a happy one exactly when the parade has stopped on the requested row.

Rosettes and saved spells:

- Only a win changes a player's rosettes, and only for the puzzle that was won. No win is lost or made
  worse.
- A rosette is gold exactly when the shortest win has no more finished charms than the puzzle's par.
  A friend's puzzle goes by the par in its link.
- A win becomes the puzzle's best spell, charm for charm, unless the one that's kept has fewer finished
  charms. No best spell is lost, swapped for a longer one, or changed by a win on another puzzle. That
  a best spell wins its puzzle is checked each time that it's read.
- A spell that's written out for a link, or kept for a puzzle, reads back the same. Keeping one leaves
  the other puzzles' spells alone.
- Two different puzzles are never saved under one name, so they never share a spell or a win.

Puzzles for friends:

- A setter's cast earns a link only if the wizard stops on every test with at most 24 animals, changes at
  least one, and every reader passes them all. If it's refused, the reason is true of the row that's blamed.
- After such a cast, the link is held back only if the title or the request is outside its limits, or
  the chosen par is below the spell's count of finished charms.
- The link's puzzle has the setter's words, and the readers and rows that were cast. It requests what the
  wizard leaves. Its par is the chosen one, or else the spell's count of finished charms.
- The setter's spell wins that puzzle, in no more than its par.
- The code in a link opens as exactly the puzzle that was written, or not at all if that's past the limits.
  The limits are checked each time that a link is offered. A code that's cut short never opens.
- A puzzle that arrives goes above all those that its tab knows of, unless it's there already. The rest
  keep their order. That tabs don't overwrite one another's arrivals is only tested.

The spellbook:

- It accepts a spell exactly when that has at most 12 charms and 4 animals on a side, and holds it
  unchanged. An empty spell becomes one blank charm. No edit takes it past those limits.
- Writing or erasing an animal changes only the side at the cursor. Adding, removing or moving a
  charm leaves the others as they were, and in their order. Moving the cursor changes no charm.

The compiler also checks that only saved.stet and sound.stet use the browser's storage.

## What's only tested

- That the page hands the judge the spell and the puzzle that are on screen, and shows its verdict
  only for those. One test plays the whole game through the page, and another casts a spell that fails
  only on a puzzle's last row.
- That each barn has just the rows in the table above. The test goes through every short row.
- That each request allows just the orders of animals that its barn has, on rows of up to five.
- That each puzzle's requested rows match its words. The 64 on show were worked out by hand, and every
  row is compared with a second version of the request, which works on text.
- That each puzzle is in the right chapter, that it can be solved in the wizard's number of charms,
  and that the apprentice ruins the wizard's draft. A shorter spell may exist.
- That spells and wins reach the browser's storage and come back, with two tabs open too, and that a
  game saved by the first version still opens.
- That each winning cast is recorded, and that My best spell gives back the right spell and its count.
- That the stage plays the chosen row in the chosen voice, and all that's drawn: the animals, the
  chart, the marks and the figures.
- That the buttons, the keys and dragging make the right edit, and that the page fits a phone.
- Which charms are in sight during a parade and after an edit, at 1366×650 and 1280×800, and that the
  stage stays still at those sizes and at 390×800.
- That a cast leaves the whole stage in sight on every screen, at five sideways sizes down to 667×320.
- That what's chosen is readable and stands out with forced colors, in Chromium's two emulated palettes.
- That Undo and Redo go through just the spells and rows that have been on screen, in the open field
  and in two tabs on the setter's screen.
- That a copied link opens what was on screen, and that one that can't be read gets a warning.
- That "Copied" is said only of the link on offer, and leaves the button and the verdict in sight.
- That the ending is shown once all sixteen are solved, in any order, and never for a friend's puzzle.
- That a set barn has the rows that its choices give, and the count that's shown. Small ones are compared
  with a second version of the rule.
- That the setter's screen keeps its draft, and offers a link only for what was cast, with the words
  and the par that are on screen. A draft from before par could be chosen still opens, and a link that
  was copied then is still the same, letter for letter.
- That a link is refused if it has a character changed, lost or added, or is just past any one limit,
  and that a broken link saves nothing.
- The list under From friends, the banner's words, and that links and saved names keep the form that
  they first had. A list that an earlier version saved still opens, in its order.
- That links which open together are all listed, and that a win lists a missing puzzle. One test lands
  the tabs' saves in random orders, and a script opens four at once in Chromium, ten times.
- That par and the verdict are in sight at 1366×650, that no badge covers a neighbor, and that the largest
  puzzle can be set and played at that size and at 340×700, with its par chosen.
- Which words are spoken, and that each step makes a noise. Nobody has listened to either.

## The code

| In site/src | |
|-|-|
| rules/ | Charms, parades, readers, the judge, the puzzles, wins, progress, best spells, and setting a puzzle (a "challenge"), with no vars or views |
| book/ | The spellbook, the draft that it edits, its scrolling, and Undo |
| stage/ | The parade, its playback and its chart |
| field/ | The open field, and its links |
| setter/ | The screen where a puzzle is set |
| friends/ | Opening and copying a puzzle's link |
| art/ | The drawings |
| the top | The screens, saving, sound, the button that copies a link, and the page tests |

The scripts in test/ drive Chromium themselves, for what a page test can't do.

The page uses Stet's look, icons, sortable list, undo, dialogs, tabs, toasts, tooltips and shortcuts.
It leaves extra/data_table, since the tests are buttons with pictures on them, in a fixed order, and
there's nothing to sort or filter. The setter's long list of them is a loop with `row_height`. It leaves
extra/panes, since the request and the book share their room by a rule, and there's no divider to drag.
"Copied" isn't a toast, since a toast can cover its button, and stays after the link has changed.
