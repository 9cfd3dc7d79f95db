# Too Many Ducks

A puzzle game. You write find-and-replace charms for a row of farm animals, and then hear them
misread by an apprentice who always confuses the same two words. There are sixteen puzzles, and an
open field where any spell can be cast on any row and shared as a link.

It's a web page of HTML and SVG, written in Stet. Stet's pages are experimental, and this one has
only been tried in Chromium.

    stet run --watch    # serves it at http://127.0.0.1:8080, and needs Node 22.15 or later
    stet test
    stet prove
    stet release        # writes the site to site/dist

Serve it at the top of a site, with index.html as the answer to /field and /puzzles/….

## Playing

Choose a side of a charm, and pick animals from the tray or type their first letters. Drag the charms
into order, and press **Cast the spell**. If a test fails, it's played on the stage. The chart under
the stage has a column for every step, and dragging along it rewinds the parade.

A spell that passes wins a rosette, which is gold if it has no more charms than the wizard's own.
Puzzles can be played in any order. Your spells and rosettes are saved in the browser. The open
field's spell is kept only in its address.

## The rules

From the brief:

- Each step uses the first applicable charm at its leftmost match, and changes nothing else.
- An apprentice's mistake is the same every time.
- A spell passes only if it stops with exactly the requested row on every test.

Decided here:

- An apprentice misreads both sides of every charm. The animals in the field and the requested row
  aren't affected. Pip says "moose" for "goose", Marigold swaps "cat" and "rat", and Bram swaps
  "duck" and "hen".
- A spell has to pass as the wizard reads it too. Otherwise a swap could be beaten just by writing
  the wrong word.
- A puzzle's tests are the four rows on show, and every row up to some length that fits its story.
- A spell that hasn't stopped is called off, and fails, when it repeats a row, has more than 120
  animals, or has taken 400 steps.
- A spell has up to 12 charms, with up to 4 animals on a side. A charm with nothing to find never
  applies, and isn't counted.
- If two tabs edit the same puzzle, the later edit's spell is the one that's saved.

## What's proved

These hold for every spell and every row. The claims are in site/src/rules, and in
site/src/book/draft.stet.

- Every step in a parade's record uses the first charm that applies, at its leftmost match, and
  leaves the animals on either side as they were.
- Working out a parade always ends. It's said to have stopped exactly when no charm applies. It's
  said to loop only if a row has repeated, and is otherwise called off only at one of the two limits.
- A reader says each word in one way, wherever it stands in a spell. The wizard makes no mistakes,
  and each apprentice's are all between the same two words.
- The judge passes a spell if and only if, for each test and each reader that it's given, the spell
  as read stops within the limits on exactly the requested row.
- Recording a win never loses an earlier one, or makes it worse.
- The spellbook keeps to its limits, and moving a charm neither drops nor repeats one.

## What's only tested

- That the page gives the judge the right spell, tests and readers, and only awards a rosette for a
  pass. One test plays the whole game through the page.
- That each puzzle's requested rows match its words, that it can be solved in the wizard's number of
  charms, and that the apprentice ruins the wizard's draft. A shorter spell may exist.
- All that's drawn: the stage, the chart, the marks and the figures.
- Editing, undo, dragging, the keys, saving, links, and fitting a phone.
- Which words are spoken, and that each step makes a noise. Nobody has listened to either.

## The code

| In site/src | |
|-|-|
| rules/ | Charms, parades, readers, the judge, the puzzles and progress, with no vars or views |
| book/ | The spellbook, and the draft that it edits |
| stage/ | The parade, its playback and its chart |
| field/ | The open field |
| art/ | The drawings |
| the top | The screens, saving, sound and the page tests |

The page uses Stet's look, icons, sortable list, undo, dialogs, tabs, toasts, tooltips and shortcuts.
It leaves extra/data_table, since the tests are four or five buttons with pictures on them, and
there's nothing to sort or filter.
