# Gutters for a Gray Town

A puzzle in HTML and SVG. Three clouds rain red, yellow and blue on a colorless hillside, and every
house has ordered a mixture. Hang gutters that split and blend the rain until they all get theirs.
Each wall takes the color that really reaches it, mud included.

It's written in Stet, whose pages are experimental, and has only been tried in Chromium.

    stet run --watch    # serves it at http://127.0.0.1:8080 (needs Node 22.15 or later)
    stet prove          # proves the claims
    stet test           # runs the tests (needs Chromium), and with --scripts races real tabs too
    stet release        # writes the site to site/dist

## Playing

- **Drag downhill** to hang gutters, **click** one to take it down, and press **Start the rain**. You
  can go on building while it rains. A drag to a house bends to reach its roof, and a double click with
  a mouse takes down just one gutter. A finger that stays within 12 screen pixels of where it landed is
  a tap there, on any screen and in the workshop too.
- A house's sign gives its recipe in parts, and its roof gives the fewest buckets that it will accept.
- On clouds, signs and labels alike, red is a triangle, yellow a circle and blue a square.
- **Point at a stream's label, or tap it,** to read it at full size. That never changes a gutter, so
  where there are labels, click a gutter's middle to take it down. **Hide labels** puts them all away,
  in every town until a reload, and then a click anywhere on a gutter takes it down.
- There are twelve towns made by hand, and then invented ones without end. Meeting par earns a star.
  Par is the length of a known solution, which **Hint** leads to a piece at a time. **Towns** shows
  twenty at once, and below them all the towns that players have made.
- With the focus on the hillside, the arrows move a cursor, and A, S and D hang or take down a gutter.
  R starts and stops the rain, H gives a hint, and Ctrl+Z or ⌘Z undoes.
- Each town's gutters, best score and shortest win are kept in the browser. Undo starts afresh when
  you change towns or reload, or when another tab changes the town that you're in. A reload opens the
  town, or the workshop, that any tab chose last.

## Making a town

- **Towns** has **Make a town**, which opens the workshop. It has no hints or scores.
- Choose what the pointer does there: hang **Gutters**, place a **House** or a **Chimney**, or **Move**
  or **Remove** something. A chimney and a move take two pegs, so drag, or click one and then the other.
  On the keyboard, 1 to 5 choose the tool, Enter is a click at the cursor, and Escape lets go.
- Type each house's order and press **Set order**, or hang gutters and press **Order what arrives**.
  Then **Finish** the town, and share it with **Copy link**. A name is taken at Enter, when you leave
  its field, or at Finish.

## The rules

1. Each cloud rains 8 buckets. A gutter runs from a peg to one of the three nearest in the next row,
   and where there's no gutter, water falls straight down. So it never runs uphill.
2. Two gutters from one peg are a fork, and each takes half. A peg can't have three.
3. Streams that reach the same peg blend. Gutters that cross between pegs don't.
4. Amounts are exact fractions. They're counted in 256ths of a bucket, which is enough for a stream
   that forks in every row.
5. All the rain reaches a house or a drain. The street has drains, and so does each chimney's foot.
6. A house is satisfied only by exactly its proportions, and at least its minimum flow.
7. No gutter touches a chimney or a wall, or leads on from a roof or a drain. A town has a limited
   number of lengths, and each gutter is one length, whatever its slope.
8. Every town can be solved at par, within its limit. A town's number always gives the same town, since
   gutters and scores are saved by that number. An invented town's par needn't be the shortest.
9. **A damaged save** loses only the piece that can't be read, such as a gutter, a score or the last
   town. Damage to one town's part never costs anything in another town. If nothing can be read, the
   game starts over. Either way the player is told once, and the damaged text stays in the browser under
   its key and `.unread`, such as `progress.unread`. A sound save brings no message.
   - A made town is one piece, and if that's damaged, its progress goes with it.
   - A save that's cut off before its first gutter or score counts as unreadable.
   - A gutter that its town doesn't allow, or a kept win that doesn't solve it, is damage too. That's
     found when the town is opened.
   - If damage turns one town's number into another's, nothing says which is the real one. That town
     gets the better score, the shorter true win, and as many of both parts' gutters as it allows.
10. **Hint** outlines a length to hang or, when none is left, marks a gutter to take down, one for each
    press. It tells a screen reader too, and never changes a gutter. A mark goes when its gutter does.
    Hint is disabled only when the gutters solve the town at par or better, or when all that must be
    hung or taken down is on show. Doing all that it then shows solves the town at par or better.
    Hints that are on show go once par is met.
11. **My best** hangs the gutters of the town's shortest win, the latest among equals, as one step for
    Undo. They always solve the town, and a longer win never replaces them. A town whose save has a
    score but no such gutters gains them at its next win, however long, and the better score stands.
12. **The draft.** There's one, which outlasts a reload and finishing. It begins with clouds over columns
    1, 4 and 7, counted from 0. Each edit is one step for Undo, with any gutters that it took down, and
    so is Start over. A refused edit changes nothing, and says why.
    - A name has 1 to 30 characters (Unicode code points), on one line and not all spaces. It's kept as
      it's typed. One that's refused stays in its field, to be corrected.
    - Clouds are at least two columns apart.
    - There are up to five houses, each with a different name, and with roofs in rows 2 to 9. Those in
      the same or neighboring columns have roofs at least three rows apart.
    - There are up to four chimneys, within rows 2 to 10, each with its foot below its top.
    - Buildings never overlap. A house takes three pegs, for its roof, its wall and its sign.
    - An order has 0 to 8 parts of each pigment, not all zero, in lowest terms, and a minimum of 1 to 24
      buckets. A new house wants pure red, at least 1. Order what arrives takes the mixture that the
      gutters bring, whether or not it's raining, and its amount rounded down. That's refused under one
      bucket, or if a pigment needs more than 8 parts. Set order takes a blank as 0, and is refused while a
      field is neither blank nor a number.
    - Up to 30 lengths can hang, wasted or not. Placing or moving a building takes down just those that
      it forbids.
13. **Finish** needs a name, a house, gutters that solve the town, and a town that isn't solved with
    none. The town opens with no gutters. If it was finished before, it keeps its score and My best, and
    Undo brings its gutters back.
    - A length is **wasted** if no rain reaches the peg that it starts from, or if it runs straight down
      and is the only gutter from its peg. No other is, even one whose water ends in a drain.
    - The maker's solution is the draft's gutters without the wasted ones. Par is the number that remain,
      and the limit is 0 to 5 more. The "Ready" line gives both, and how many are wasted, if any are. The
      draft keeps them all, and in play every length counts.
    - **Leaving out the wasted lengths never changes the water at any roof or drain.**
    - **Finish never counts a wasted length in par, and never leaves out any other.**
    - While a house's fields differ from its order, Finish is refused, and the house is named in place of
      "Ready". Fields are compared as the numbers that Set order would read, so a blank is 0 and 08 is 8,
      but 2 red isn't 1 red until it's set. A typo such as `2-` differs from any order, and a refused name
      holds up Finish in the same way.
    - **A finished town has the name and the orders that its fields showed.** It opens with none of the
      workshop's refusals on show.
14. **Any made town that opens, from whatever link or save, can be solved at its par, within its
    limit.** Hint leads to the maker's solution. Winning one unlocks no numbered town.
15. **A link gives everyone exactly the town that was finished,** and needs no server. One that's cut
    short or altered, or whose town couldn't have been finished, is refused and changes nothing. Towns
    that differ in anything are separate, even in a house's name or the maker's solution. The order in
    which gutters and chimneys were put up isn't a difference, and nor are a draft's wasted lengths.
    - A town that was finished when wasted lengths still counted keeps its link, par, limit, hints and
      progress. Finishing its draft again makes a separate town, with the lower par.
16. **Making, opening or removing one town never changes another, or the progress in it.** Removing a
    town asks first, and any tab that has it open goes to town 1.
17. **Opening links, however close together, never loses a town or the progress in one.**
18. **A tab that nobody touches never changes the gutters, or the Undo and Redo, of another.** It does
    record any win that it shows.

## Limits

- If you change one town, or the draft, in two tabs at the same instant, either change may stand.
- Choosing the town that's already on show may not count for a reload.
- Only the latest damaged text of a save is kept, and damage found later is reported again.
- A saved score that can be read is trusted.
- A link that has lost its `#town=` is an ordinary visit.
- The letter keys need a Latin layout, and a pinch on the board doesn't zoom.
- An invented town's par may count a wasted length.
- On a small screen, a notice may cover a button until it goes.
- An older page doesn't see the progress that's made in this one.
- If two made towns from an older page's save are removed at the same instant, one may stay.

## What's saved

A browser has no lock on its storage, so each fact has a key of its own, and a tab writes only what it
changed. If there's no room, the player is told, and the tab tries again with its next move.

| Key | Holds |
|-|-|
| `entry/gutters/TOWN` | The gutters that hang in a town, which goes by its number or its link's code |
| `entry/win/TOWN/LENGTHS` | The town's latest win with that many lengths |
| `entry/listing/CODE` | A made town's position in Towns |
| `entry/last_choice` | Whether a numbered town, a made one or the workshop was chosen last |
| `draft` | The workshop's draft |
| `progress` | The last numbered town, and the gutters and wins that older pages saved |
| `made_towns` | The made towns that older pages saved, with their gutters and wins |

A town's entries add to what older pages saved of it, and its gutters replace those.

## What's proved

These hold for every town and every set of gutters. Working out the rain and judging a town are also
proved never to crash or hang. The other proofs don't rule that out, unless they say so.

### The rain

- Every gutter ends one row below its start, on the side that it slopes to (grid.stet).
- A peg counts as a roof, a wall, a drain or a chimney if and only if one stands there, for the
  chimney's whole height (town.stet).
- Each peg gets just what the row above sends it. One gutter takes a whole stream, each arm of a fork
  takes half with no rounding, and water only moves sideways in a gutter (spout.stet, rain.stet).
- The order in which gutters were hung makes no difference to the rain (rain.stet).
- For each color, what reaches the roofs and drains adds up to exactly what its cloud rained (rain.stet).
- The total for the houses is what reaches their roofs, and the total for the drains is all the rest of
  the three clouds' rain (tally.stet). Writing those on the page is only tested.
- An order is satisfied if and only if each color is the right fraction of the water and there's at
  least the minimum (order.stet). A town is solved if and only if the water at every roof satisfies
  that house (puzzle.stet).

### Playing

- The gutters never exceed the limit, never fork three ways, and keep clear of what rule 7 names. None
  is counted twice. A gutter is refused only for one of those reasons, and the reason given is true
  (plan.stet).
- A drag is unbroken, takes no gutter down, and hangs none that wasn't drawn. If it stops short, it
  gives a true reason, though "too flat" is only proved to mean that it didn't get there (stroke.stet).
- A drag that ends on a house's roof or wall is led to the roof, unless that's too flat from where it
  began (stroke.stet). It doesn't steer around what's in the way. Finding the peg under the pointer, and
  which pegs a drag passes on the way, are only tested.
- A stream in the picture is either in a gutter, or falls straight from a peg that has none
  (streams.stet). That no stream is left out, and how much each holds, are only tested.
- Until par is met, there's a hint for each missing length of the solution, and for each gutter that
  isn't part of it. Once par is met, there are none. Following them all solves the town at par or better
  (hint.stet). Showing them one for each press is only tested.
- Inventing a town never crashes, and never builds one thing on another (far_towns.stet).

### Saves

These are proved of one tab's copy of the saves. How it reads and writes the browser's is only tested.

- Hanging a player's list of gutters again in the same town gives them all back (plan.stet). Keeping
  that list in the browser is only tested.
- Saved gutters count as a win if and only if they solve the town, once any that it doesn't allow are
  left out (puzzle.stet). Of a town's entries, its score is that of the shortest win, and My best solves
  it with no more lengths than any true win, old or new (entries.stet). Counting an older save's score,
  that each win is recorded, and that My best hangs it, are only tested.
- Recording a win changes no town's gutters, and no other entry. Saving a town's gutters changes no other
  entry either. The entries that are picked for writing are just those that differ (entries.stet).
- Checking one town's part of a readable save changes no other town's (save.stet). Reading a damaged
  save is only tested.
- Opening a made town changes only the last choice, and that town's listing if it had none. So it keeps
  all progress, its own included. Removing one takes its entries and no others (entries.stet).
- Removing or checking a made town in an older save changes no other, unless that one can't be read
  (shelf.stet). That a move or a win is saved to the right town is only tested.

### Making a town

- No edit, and no save, gives a draft that breaks rule 12's limits on its clouds, houses, chimneys,
  orders or lengths. An arrangement is refused if and only if it breaks one (zoning.stet). Every name
  has passed the check for a name, but that check is only tested.
- An edit other than Start over takes down just the gutters that are then forbidden (draft.stet). That
  each edit does what was asked, and the reason given for a refusal, are only tested.
- An order's four numbers are taken if and only if they're in range, and the recipe is then in lowest
  terms (draft.stet). Reading the numbers from the fields, and noticing a typo there, are only tested.
- Order what arrives is refused just when rule 12 says. Otherwise it makes an order that the water meets,
  with the largest minimum that it can (draft.stet). That it uses the right roof's water is only tested.
- A finished town has the draft's name, clouds, houses and chimneys, and just those of its gutters that
  aren't wasted, with the par and the limit of rule 13. What a draft is said to lack is just what it
  lacks (made_town.stet). That a draft which lacks nothing can always be finished is only tested, and so
  is refusing Finish for a refused name, or an order that's typed but not set.
- Leaving out the wasted lengths changes the water at no peg, so at no roof or drain, and none of the
  lengths that remain is then wasted (waste.stet). So a finished town's solution brings the water that
  its draft did (made_town.stet). That drafts which differ only in wasted lengths get one link, and the
  figures in the "Ready" line, are only tested.
- The code in a link gives back exactly the town that it was made from, and no other text gives that
  town (town_code.stet). Getting the code into the address and out again is only tested, and so is
  refusing a code that's cut short or altered.

### What the proofs take on trust

The claims share a few small helpers with the code, so a mistake in one could get past the proofs. These
are only tested:

- What counts as a name (`is_name`), and which gutters a building forbids in a draft (`is_clear`).
- That a mixture is reduced as far as it can be (`Mix.lowest_terms`), which decides whether Order what
  arrives needs too many parts.
- The lookups `Mix.amount`, `Outflow.along`, `Clouds.column`, `Peg.new`, `Peg.gutter`, `outflow_at` and
  `layout_of`, which town an entry belongs to (`Key.town`), reading an entry's gutters (`read_gutters`),
  and the constants, such as a cloud's 8 buckets.

## What's checked as it's built or run

- **Every town can be solved at par, within its limit.** An invented town is checked on every call, by
  hanging its solution and pouring the rain, and one that failed would be thrown away. The tour is
  checked by the build. It's proved that this check means what it says, and that no town of any number
  gets around it (puzzle.stet, far_towns.stet, atlas.stet).
- **So can every made town.** It's checked in the same way whenever one is finished, or read from a link
  or a save, along with the rest of rules 12 and 13, except that a link or a save may have wasted
  lengths. It's proved that no made town gets around that check (made_town.stet, place.stet).
- A town's buildings don't overlap. That's a condition on its type, which the build checks for the
  tour, and the page for a draft or a made town. The condition itself is only tested (town.stet).

## What's only tested

- That the search for an invented town ends, for the first thousand towns and for generated numbers.
  Nothing here shows that par is the shortest solution.
- That towns don't change (rule 8). atlas.tests has fingerprints of the first thousand, and of twenty
  very far ones.
- That the gutters in play belong to the town on show, which is tested after each event of every page
  test (game.stet).
- Everything that's drawn or said: the colors, the streams and their labels, the orders and the totals.
  The colors are tried on every recipe of up to eight parts of each pigment, and the fractions on every
  possible amount.
- That damage to one town's part of a save costs nothing in another. It's tried at every place in the
  text of three towns, with damage that leaves the save JSON and damage that doesn't (salvage.tests).
  So is damage at every place in three made towns, and in a draft.
- That a link which has been shared goes on working. town_code.tests tries two, and one of them
  has wasted lengths.
- That a label can be read at full size, by mouse or finger, with no change to the gutters.
- That no stream's label covers another, and that a touch screen always has room to scroll.
- Dragging, touch, the keyboard, Undo, showing hints, scores and saving. Touch is only emulated.
- Rules 17 and 18 as a whole. racing.tests gives each tab its own copy of the saves, and delivers their
  writes late and in different orders. test/real_tabs.mjs races real tabs in Chromium.
- The workshop's tools and fields, copying a link, removing a town, and hiding the labels.

## The code

It's all in site/src.

| Part | Files |
|-|-|
| The rules | mix, order, grid, town, plan, spout, rain, tally, puzzle and hint, with lemmas in proofs/ |
| The towns | tour, far_towns, atlas and place |
| Making a town | zoning, draft, waste, sketch, made_town and town_code |
| What's saved | entries, save, shelf and salvage |
| Plain functions for the page | stroke, tool, streams, geometry, paint and wording |
| The state | game, weather, progress, entry_store, damage, link, notice, toolbox, pointer and keyboard |
| The views | app and views/ |

The page uses Stet's look, icons, dialog, toasts, shortcuts, floating and extra/undo. It leaves out
extra/zoomable, since a drag on the board has to draw, and extra/data_table, since the orders are a
few illustrated cards and not a table. An enlarged label isn't one of Stet's tooltips, since those need
a hover or the focus, and a press hides them. The workshop's tools are the look's segmented buttons and
not widgets/tabs, since they have no panels, and buildings aren't moved with extra/sortable, since they
stand on pegs and not in a list.
