# Gutters for a Gray Town

A puzzle in HTML and SVG. Three clouds rain red, yellow and blue on a colorless hillside, and every
house has ordered a mixture. Hang gutters that split and blend the rain until they all get theirs.
Each wall takes the color that really reaches it, mud included.

It's written in Stet, whose pages are experimental, and has only been tried in Chromium.

    stet run --watch    # serves it at http://127.0.0.1:8080 (needs Node 22.15 or later)
    stet prove          # proves the claims
    stet test           # runs the tests (needs Chromium)
    stet release        # writes the site to site/dist

## Playing

- **Drag downhill** to hang gutters, **click** one to take it down, and press **Start the rain**. You
  can go on building while it rains.
- A house's sign gives its recipe in parts, and its roof gives the fewest buckets that it will accept.
- There are twelve towns made by hand, and then invented ones without end. Meeting par earns a star.
  Par is the length of a known solution, which **Hint** outlines a piece at a time.
- With the focus on the hillside, the arrows move a cursor, and A, S and D hang or take down a gutter.
  R starts and stops the rain, H gives a hint, and Ctrl+Z or ⌘Z undoes.
- Each town's gutters and best score are kept in the browser. Undo starts afresh when you change
  towns or reload, or when another tab changes the town that you're in.

## The rules

1. Each cloud rains 8 buckets. A gutter runs from a peg to one of the three nearest in the next row,
   and where there's no gutter, water falls straight down. So it never runs uphill.
2. Two gutters from one peg are a fork, and each takes half. A peg can't have three.
3. Streams that reach the same peg blend. Gutters that cross between pegs don't.
4. Amounts are exact fractions. They're counted in 256ths of a bucket, which is enough for a stream
   that forks in every row.
5. All the rain reaches a house or a drain. The street has drains, and so does each chimney's foot.
6. A house is satisfied only by exactly its proportions, and at least its minimum flow.
7. No gutter touches a chimney or a wall, or leads on from a roof or a drain. A town has a limited
   number of lengths, and each gutter is one length, whatever its slope.

## What's proved

These hold for every town and every set of gutters, for calls that return.

- Every gutter ends one row below its start (grid.stet).
- Each peg gets just what the row above sends it. One gutter takes a whole stream, each arm of a fork
  takes half with no rounding, and water only moves sideways in a gutter (spout.stet, rain.stet).
- For each color, what reaches the roofs and drains adds up to exactly what its cloud rained (rain.stet).
- An order is satisfied if and only if each color is the right fraction of the water and there's at
  least the minimum (order.stet). A town is solved if and only if the water at every roof satisfies
  that house (puzzle.stet).
- The gutters never exceed the limit, never fork three ways, and keep clear of what rule 7 names.
  A gutter is refused only for one of those reasons (plan.stet).

The claims rely on a few small helpers that are only tested: those that say what stands at a peg,
which gutters leave it, and how much water a mixture holds.

## What's only tested

- That each of the twelve towns, and the first hundred invented ones, can be solved at par. Nothing
  here shows that par is the shortest solution.
- Everything that's drawn or said: the colors, the streams and their labels, the orders and the totals.
- Dragging, touch, the keyboard, Undo, hints, saving, and two tabs at once.

## The code

It's all in site/src.

| Part | Files |
|-|-|
| The rules | mix, order, grid, town, plan, spout, rain and puzzle, with lemmas in proofs/ |
| The towns | tour, far_towns and atlas |
| Plain functions for the page | stroke, streams, geometry, paint and wording |
| The state | game, weather, progress, pointer and keyboard |
| The views | app and views/ |

The page uses Stet's look, icons, dialog, toasts, shortcuts and extra/undo. It leaves out
extra/zoomable, since a drag on the board has to draw, and extra/data_table, since the orders are a
few illustrated cards and not a table. It has no tooltips, since what they'd say is always on show,
where a finger doesn't need to hover for it.
