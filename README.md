# Gutters for a Gray Town

This is a puzzle that runs in a web page. Three clouds rain red, yellow and blue on a colorless
hillside, where every house has ordered a mixture. You hang gutters that split and blend the rain until
each house gets what it ordered. Every wall takes the color that really reaches it, mud included.

It's written in Stet, whose pages are experimental, and has only been tried in Chromium. To play it, run
the first of these commands in this folder, and open http://127.0.0.1:8080.

    stet run --watch    # serves the game (needs Node 22.15 or later)
    stet prove          # proves the claims
    stet test           # runs the tests (needs Chromium), and with --scripts races real tabs too
    stet release        # writes the site to site/dist

## How to play

The game opens on First Drops, where the Bakery wants pure red, the Dairy pure yellow and the Inn pure
blue. Rain falls straight down, so only the yellow is over its house. Two drags win the town.

1. Drag from the peg under the red cloud to the next peg down and to the right.
2. Drag from the peg under the blue cloud to the next peg down and to the left. The page now says
   "2 of 22 lengths used".
3. Press **Start the rain**. When the water reaches the street, the page says "The town is in color!"
   and "★ 2 lengths, right on par."

**Next town** leads on through twelve towns that were made by hand, and then through invented ones
without end. **Towns** shows them twenty at a time. Par is the length of a known solution, and meeting
it earns a star. **Hint** leads to that solution a piece at a time.

A house's sign gives its recipe in parts, and its roof gives the fewest buckets that it will accept. On
clouds, signs and labels alike, red is a triangle, yellow a circle and blue a square.

Drag downhill to hang gutters, and click one to take it down, even while it rains. Where a stream forks
or blends, a label gives its buckets, and you can point at it or tap it to read it at full size. With
the focus on the hillside, the arrows move a cursor, and A, S and D hang or take down a gutter. R starts
and stops the rain, H gives a hint, and Ctrl+Z or ⌘Z undoes.

### Making a town

Open **Towns** and press **Make a town** to enter the workshop. Its tools let you hang **Gutters**,
place a **House** or a **Chimney**, and **Move** or **Remove** something. A chimney and a move take two
pegs, so drag, or click one and then the other. On the keyboard, 1 to 5 choose the tool, Enter is a
click at the cursor, and Escape lets go.

Type each house's order and press **Set order**, or hang gutters and press **Order what arrives**. Once
the town has a name and your gutters solve it, press **Finish**, and share it with **Copy link**. Towns
lists all the made towns below the numbered ones.

## What's proved, and what's only tested

These things are proved for every town and every set of gutters.

- **The rain follows the rules.** Water only runs downhill, a fork halves it exactly, and all of it
  reaches a roof or a drain, in whatever order the gutters were hung. A town is solved just when every
  house has its proportions and its minimum. Pouring the rain and judging a town never crash or hang,
  and inventing a town never crashes. The other proofs don't rule out a crash or a hang.
- **Gutters keep to rules 2 and 7,** and the reason for refusing one is true. A drag takes no gutter
  down and hangs none that wasn't drawn. Finding the pegs under the pointer is only tested.
- **Following all the hints solves the town** at par or better. Showing them is only tested.
- **No saved win is shorter than its town's score,** and My best is no longer than any that solves the
  town. Saving a move or a win, or opening or removing a made town, changes no other town's progress.
  That's proved of one tab's copy of the saves. Reading and writing the browser's, taking in an older
  page's, saving each move and win to the right town, and hanging My best are only tested.
- **No edit or save gives a draft that breaks the limits** on its clouds, houses, chimneys, orders or
  lengths. That each edit does what was asked is only tested.
- **A finished town is its draft without the wasted lengths,** and leaving those out changes no water.
  That Finish is offered and refused at the right times is only tested.
- **A link's code gives back exactly its town,** and no other code gives that town. Getting the code in
  and out of the address, and refusing one that's altered, are only tested.

That every town can be solved at par is checked, by hanging its solution and pouring the rain. The build
checks the first twelve, and the page checks an invented or a made town on every call. It's proved that
no town gets around that check.

The claims share some small helpers and constants with the code, such as `is_name`, `is_clear`,
`Mix.lowest_terms`, `read_gutters` and the test for overlapping buildings. Those are only tested, so a
mistake in one could get past the proofs.

Everything else is only tested, including all that's drawn or said, the controls, Undo, damaged saves,
and tabs that race. Only tests show that the search for an invented town ends, that a number or a shared
link goes on giving the same town, that no label covers another, and that a touch screen has room to
scroll. Touch is only emulated, and nothing shows that par is the shortest solution.

## The rules

### The rain and the towns

1. Each cloud rains 8 buckets. A gutter runs from a peg to one of the three nearest in the next row,
   and where there's no gutter, water falls straight down. So it never runs uphill.
2. Two gutters from one peg are a fork, and each takes half. A peg can't have three.
3. Streams that reach the same peg blend. Gutters that cross between pegs don't.
4. Amounts are exact fractions. They're counted in 256ths of a bucket, which is enough for a stream
   that forks in every row.
5. All the rain reaches a house or a drain. The street has drains, and so does each chimney's foot.
6. A house is satisfied only by exactly its proportions, and at least its minimum flow.
7. No gutter touches a chimney or a wall, or leads on from a roof or a drain. A town has a limited
   number of lengths, and each gutter is one length, whatever its slope.
8. **Every town can be solved at its par, within its limit,** including any made town that opens, from
   whatever link or save. A town's number always gives the same town, since progress is saved by that
   number. Winning a made town unlocks no numbered one.

### Playing

9. **The pointer.** A drag to a house bends to reach its roof, but doesn't steer around what's in the
   way. A double click with a mouse takes down just one gutter. A finger that stays within 12 screen
   pixels of where it landed is a tap there, on any screen and in the workshop too.
10. **Reading a label never changes a gutter,** so where there are labels, a gutter is taken down by its
    middle. Hide labels puts them all away, in every town until a reload, and then a click anywhere on a
    gutter takes it down.
11. **Hint** outlines a length to hang or, when none is left, marks a gutter to take down, one for each
    press. It tells a screen reader too, and never changes a gutter. A mark goes when its gutter does,
    and all hints go once par is met. Hint is disabled only then, or when all that must be hung or taken
    down is on show. Doing all that it shows solves the town at par or better. In a made town it leads
    to the maker's solution.
12. **My best** hangs the gutters of the town's shortest win, the latest among equals, as one step for
    Undo. They always solve the town, and a longer win never replaces them. A town whose save has a
    score but no such gutters gains them at its next win, however long, and the better score stands.

### The workshop

13. **The draft.** There's one, which outlasts a reload and finishing, and has no hints or scores. Each
    edit is one step for Undo, with any gutters that it took down, and so is Start over. A refused edit
    changes nothing, and says why.
    - Clouds begin over columns 1, 4 and 7, counted from 0, and stay at least two columns apart.
    - There are up to five houses, each with a different name, and with roofs in rows 2 to 9. Those in
      the same or neighboring columns have roofs at least three rows apart.
    - There are up to four chimneys, within rows 2 to 10, each with its foot below its top.
    - Buildings never overlap. A house takes three pegs, for its roof, its wall and its sign.
    - An order has 0 to 8 parts of each pigment, not all zero, in lowest terms, and a minimum of 1 to 24
      buckets. A new house wants pure red, at least 1.
    - Order what arrives takes the mixture that the gutters bring, whether or not it's raining, and its
      amount rounded down. That's refused under one bucket, or if a pigment needs more than 8 parts.
    - Up to 30 lengths can hang, wasted or not. Placing or moving a building takes down just those that
      it forbids.
14. **A finished town has the name and the orders that its fields showed.** While a name is refused, or
    a house's fields differ from its order, Finish is refused. The reason, which names any such house,
    stands in place of "Ready".
    - A name has 1 to 30 characters (Unicode code points), on one line and not all spaces. It's taken
      just as it's typed, at Enter, on leaving its field, or at Finish. One that's refused stays in its
      field, to be corrected.
    - An order's fields are read as numbers, so a blank is 0 and 08 is 8, but 2 red isn't 1 red until
      it's set. A field that's neither blank nor a number, such as `2-`, differs from any order, and
      Set order refuses it.
15. **Finish** needs a name, a house, gutters that solve the town, and a town that isn't solved with
    none. The town opens with no gutters, and with none of the workshop's refusals on show. If it was
    finished before, it keeps its score and My best, and Undo brings its gutters back.
    - A length is **wasted** if no rain reaches the peg that it starts from, or if it runs straight down
      and is the only gutter from its peg. No other is, even one whose water ends in a drain. Leaving
      out the wasted lengths never changes the water at any roof or drain.
    - The maker's solution is all of the draft's gutters that aren't wasted, and no others. Par is
      their number, and the limit is 0 to 5 more. The "Ready" line gives both, and how many are wasted,
      if any are. The draft keeps them all, and in play every length counts.
16. **A link gives everyone exactly the town that was finished,** and needs no server. One that's cut
    short or altered, or whose town couldn't have been finished, is refused and changes nothing.
    - Towns that differ in anything are separate, even in a house's name or the maker's solution. The
      order in which gutters and chimneys were put up isn't a difference, and nor are a draft's wasted
      lengths.
    - A link or a save from an older page may count wasted lengths. That town keeps its link, par, limit,
      hints and progress, and finishing its draft again makes a separate town with the lower par.

### Saves and tabs

17. **The browser keeps each town's gutters, best score and shortest win.** A reload opens the town, or
    the workshop, that any tab chose last. Undo starts afresh when you change towns or reload, or when
    another tab changes the town that you're in. If there's no room to save, the player is told, and the
    tab tries again with its next move.
18. **Towns and tabs don't harm one another.** Making, opening or removing one town never changes or
    loses another, or the progress in it, however close together links are opened. A tab that nobody
    touches never changes the gutters, or the Undo and Redo, of another, though it does record any win
    that it shows. Removing a town asks first, and any tab that has it open goes to town 1.
19. **A damaged save loses only the piece that can't be read,** such as a gutter, a score or the last
    town. Damage to one town's part never costs anything in another town. If nothing can be read, the
    game starts over. Either way the player is told once, and the damaged text stays in the browser under
    its key and `.unread`, such as `progress.unread`. A sound save brings no message.
    - A made town is one piece, and if that's damaged, its progress goes with it.
    - A save that's cut off before its first gutter or score counts as unreadable.
    - A gutter that its town doesn't allow, or a kept win that doesn't solve it, is damage too. That's
      found when the town is opened.
    - If damage turns one town's number into another's, nothing says which is the real one. That town
      gets the better score, the shorter true win, and as many of both parts' gutters as it allows.

## Limits

- If you change one town, or the draft, in two tabs at the same instant, either change may stand.
- Choosing the town that's already on show may not count for a reload.
- Only the latest damaged text of a save is kept, and damage found later is reported again.
- A saved score that can be read is trusted.
- A link that has lost its `#town=` is an ordinary visit.
- The letter keys need a Latin layout, and a pinch on the board doesn't zoom.
- An invented town's par needn't be the shortest, and may count a wasted length.
- On a small screen, a notice may cover a button until it goes.
- An older page doesn't see the progress that's made in this one.
- If two made towns from an older page's save are removed at the same instant, one may stay.

## What's saved

A browser has no lock on its storage, so each fact has a key of its own, called an entry, and a tab
writes only what it changed. A town's entries add to what older pages saved of it, and its gutters
replace those.

| Key | Holds |
|-|-|
| `entry/gutters/TOWN` | The gutters that hang in a town, which goes by its number or its link's code |
| `entry/win/TOWN/LENGTHS` | The town's latest win with that many lengths |
| `entry/listing/CODE` | A made town's position in Towns |
| `entry/last_choice` | Whether a numbered town, a made one or the workshop was chosen last |
| `draft` | The workshop's draft |
| `progress` | The last numbered town, and the gutters and wins that older pages saved |
| `made_towns` | The made towns that older pages saved, with their gutters and wins |

## The code

It's all in site/src, where each file begins by saying what it's for. The tests are in the .tests
files, and those of the page share the steps in playing.tests.

| Part | Files |
|-|-|
| The rules | mix, order, grid, town, plan, spout, rain, tally, puzzle and hint, with lemmas in proofs/ |
| The towns | tour, far_towns, atlas and place |
| The rules for making a town | zoning, draft, waste, sketch, made_town and town_code |
| Plain functions for the page | stroke, tool, order_fields, streams, geometry, paint and wording |
| The state of play | game, moves, weather, runoff, labels, hinting, travel, link, other_tabs and notice |
| The workshop's state | editing, toolbox, workshop_fields and finishing |
| The controls | pointer, gestures and keyboard |
| The saves | saves/, starting at progress. What's only there for older pages is in saves/older/ |
| The views | app and views/ |

The page uses Stet's look, icons, dialog, toasts, shortcuts, floating and extra/undo. It leaves out
extra/zoomable, since a drag on the board has to draw, and extra/data_table, since the orders are a
few illustrated cards and not a table. An enlarged label isn't one of Stet's tooltips, since those need
a hover or the focus, and a press hides them. The workshop's tools are the look's segmented buttons and
not widgets/tabs, since they have no panels, and buildings aren't moved with extra/sortable, since they
stand on pegs and not in a list.
