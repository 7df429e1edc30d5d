# Reviews

## 2027-01-08, of 9539bb1

I drove the built page in Chromium, with real mouse, touch and key events. Pegs are (column, row),
counted from 0. Ember Lane is a draft of that name, with a new house at (2,5) and a gutter from (1,0)
to the right.

### Bugs, worst first

1. **Of two links that open at the same moment, one loses its town without a word.**
   - Input: finish two different towns, and put their links on a web page. In a new browser, Ctrl-click
     both, half a second apart, while the server takes 1.5 seconds to send the game's script, which the
     browser may cache. Or, at any speed, send two tabs to the two links at once.
   - Right: each tab shows its link's town, and Towns lists both. A link gives everyone exactly its town
     (rule 15), and opening one town never changes another (rule 16).
   - Seen: one tab shows First Drops, with no message. Its town isn't in Towns, and the link has gone
     from the address, so a reload doesn't bring it back. It happened in 10 tries of 10 each way, and
     with five links at once as few as one town was kept. Three links 100 ms apart failed in 1 of 10,
     and 300 ms apart in none. A made town that was saved earlier kept its gutters.
2. **A typo in a recipe is taken as 0, with no warning.**
   - Input: in Ember Lane, type `2-` in the Bakery's yellow field, and press Finish. Or set an order of
     1 red : 2 yellow, type `3-` for yellow, and press Set order.
   - Right: the field is neither blank nor a number, so Finish is refused and names the Bakery (rule
     13), and Set order is refused and says why (rule 12). That's what happens with `1e0`.
   - Seen: while the field shows `2-`, the workshop says "Ready", and Finish makes a town that wants
     pure red. Set order changes 1 red : 2 yellow to pure red. `1-2`, `-` and `e` are taken as 0 too.
3. **Choosing the town that a tab already shows doesn't count for a reload.** This one is slight.
   - Input: open two tabs on town 1. Choose town 5 from Towns in the second. Then choose town 1 from
     Towns in the first, and reload it.
   - Right: town 1, since README.md says that a reload opens the town that any tab chose last.
   - Seen: town 5.

### For the owner to decide

- **Should a refused name hold up Finish, as an unset order does?** In Ember Lane, type the 32 characters
  of "The Long and Winding Gutter Road" as the name, and click Finish. The name is refused with a
  message, but the same click finishes the town as Ember Lane, and what was typed is gone.
- **Should Start over ask first?** It's next to Finish, and after a reload nothing brings the draft back.
- **Should finishing a town again clear the gutters that hang in it?** Rule 13 says so, and that Undo
  brings them back. But nothing on the page says it, and after a reload they're gone.
- **Should a link be refused aloud if its `#town=` is damaged?** With `#Town=` or `#twn=`, or cut off
  just after the `#`, it opens the usual town with no message. Damage after that is refused as it should be.

### What else I tried, and found sound

- Fifteen random towns, drawn a gutter at a time, against a model of the rain written apart from the
  page: each house's water, the totals, Order what arrives, the Ready line, Finish, the link in a new
  browser, following every hint to a star, and My best after Clear and a reload.
- Straight drags at ten slopes and three speeds, drags to a sign and off the board, the workshop's tools
  at the edges of the hill, Undo in a field and behind a dialog, and making a town on a phone.
- Fifteen odd names through Finish, a reload and a link, such as emoji, Hebrew, markup, JSON and a NUL.
- Two tabs that take turns, a frozen tab, one brought back by Back, and removing a town that another
  tab has won. Storage that's full or blocked, and nine kinds of damage to the made towns and the draft.
- A save of 1,000 towns, whole and damaged, and 101 made towns. Nothing took over a second.

## 2027-01-08, of de3182c

A second look at the same code in Chromium, where the review above didn't go. Its bugs aren't repeated.

### Bugs, worst first

1. **On a busy computer, a tab that was left raining puts back gutters that another tab has undone.**
   Nobody touches the raining tab. It may share a cause with bug 1 above, but needs no links.
   - Input: in town 1, hang (1,0) right and (7,0) left, and then press S ten times from (0,0). Open a
     second tab, start the rain there, and leave it on its win in 12. In the first tab, hold Ctrl+Z for
     ten steps, 33 ms apart, while eight busy processes share the machine's four cores.
   - Right: 2 lengths are left, and Undo and Redo both work. README.md has Undo start afresh when
     another tab changes the town, and nobody changed it there.
   - Seen: 4 to 11 lengths are left, and Undo and Redo are both disabled, with no message. It happened
     in 9 tries of 10, and in 7 of 10 with DevTools slowing the second tab four times in place of the
     load. It happened in none of 10 on an idle machine, or under either load with the rain off.
2. **On a phone, a tap that slides 8 pixels hangs a stray gutter, and doesn't take one down.**
   - Input: on an emulated touch screen 390 pixels wide, in town 1, hang (4,1) right. Touch it 1 pixel
     right of its middle and 3 above, slide 8 pixels down, and lift. At 360 wide, 7 pixels will do.
   - Right: (4,1) right is taken down. The finger never left that gutter, rows are 27 pixels apart, and
     Chromium itself takes this for a tap and sends a click, as it does at 12 pixels.
   - Seen: (4,1) right stays, and (5,1) down is hung as well, with no message. Sliding up says "Water
     never runs uphill", and sliding sideways says "That's too flat".
3. **A save that's damaged in two towns is reported twice, and its damaged text isn't kept.** This one
   is slight.
   - Input: set `progress` to the text below, open the page, and then choose town 2.

         {"last_town":1,"visits":[[1,{"gutters":[],"best":x2}],[2,{"gutters":[{"from":{"column":3,"row":7},"slope":"down"}]}]]}

   - Right: that text stays as `progress.unread` (rule 9), even if town 2 needs a message of its own.
   - Seen: opening town 2 replaces it with the half-mended save, so town 1's score is then in no copy.

### For the owner to decide

- **Should the letter keys work on a Russian or Greek keyboard?** With those layouts' key events, A, S, D,
  R and H do nothing, so the keyboard can't hang a gutter. Ctrl+Z works, as do Caps Lock and AZERTY's 2.
- **Should a pinch on the board draw?** It doesn't zoom, and the finger that lands first hangs gutters.
- **Should an impossible score count as damage?** With `"best":0`, town 1 says "★ Solved in 0", and a real
  win doesn't mend it. With `"best":92` beside a kept win in 2, it has no star until it's won again.
  Neither brings a message.
- **Should an invented town's par count wasted lengths?** Towns 21, 22, 29, 36 and 37 each have one, and
  Hint asks for it, as (5,6) down in town 21. Rule 8 and the ticket allow that, but it's what the ticket
  complained of in made towns.
- **Are these worth tidying?** At 390 by 664, the first hint's notice covers Hint and most of Start the
  rain. At 320 wide, the Remove tool runs off the edge. At 1280 by 900, there's a white strip below the page.

### What else I tried, and found sound

- Towns 1 to 40, and 1000, 2^31, 2^53 + 1 and 2^63 - 2, each played by its hints to a star. The signs,
  every label's figures and the walls' colors agreed with a separate model in exact fractions.
- 1,854 altered links with true checksums. None crashed or hung, and each town that opened was won at par.
  Links with broken percent signs, accents or 200,000 letters are refused.
- 1,500 random steps across two tabs, checking the workshop's gutters, name, spare lengths and unset
  orders against the saved draft after each.
- A won and raining tab that's frozen, or left and brought back, while another wins three towns. Back to
  a workshop that another tab has changed, and removing a town in two tabs at once.
- A name that's typed but not entered before a drag, a double tap on a town's tile, keys after a button
  is disabled and behind a dialog, dark mode, and a full workshop on three sizes of screen.
