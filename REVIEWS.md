# Reviews

## 2027-01-08, of 9539bb1

I drove the built page in Chromium, with real mouse, touch and key events. Pegs are (column, row),
counted from 0. Ember Lane is a draft of that name, with a new house at (2,5) and a gutter from (1,0)
to the right.

### Bugs, worst first

1. **Of two links that open at the same moment, one loses its town without a word.**
   - Input: finish two different towns, and put their links on a web page. In a new browser, Ctrl-click
     both, half a second apart, while the server takes 1.5 seconds to send the game's script, which the
     browser may cache. Or, at any speed, send two tabs to the two links at once.
   - Right: each tab shows its link's town, and Towns lists both. A link gives everyone exactly its town
     (rule 15), and opening one town never changes another (rule 16).
   - Seen: one tab shows First Drops, with no message. Its town isn't in Towns, and the link has gone
     from the address, so a reload doesn't bring it back. It happened in 10 tries of 10 each way, and
     with five links at once as few as one town was kept. Three links 100 ms apart failed in 1 of 10,
     and 300 ms apart in none. A made town that was saved earlier kept its gutters.
2. **A typo in a recipe is taken as 0, with no warning.**
   - Input: in Ember Lane, type `2-` in the Bakery's yellow field, and press Finish. Or set an order of
     1 red : 2 yellow, type `3-` for yellow, and press Set order.
   - Right: the field is neither blank nor a number, so Finish is refused and names the Bakery (rule
     13), and Set order is refused and says why (rule 12). That's what happens with `1e0`.
   - Seen: while the field shows `2-`, the workshop says "Ready", and Finish makes a town that wants
     pure red. Set order changes 1 red : 2 yellow to pure red. `1-2`, `-` and `e` are taken as 0 too.
3. **Choosing the town that a tab already shows doesn't count for a reload.** This one is slight.
   - Input: open two tabs on town 1. Choose town 5 from Towns in the second. Then choose town 1 from
     Towns in the first, and reload it.
   - Right: town 1, since README.md says that a reload opens the town that any tab chose last.
   - Seen: town 5.

### For the owner to decide

- **Should a refused name hold up Finish, as an unset order does?** In Ember Lane, type the 32 characters
  of "The Long and Winding Gutter Road" as the name, and click Finish. The name is refused with a
  message, but the same click finishes the town as Ember Lane, and what was typed is gone.
- **Should Start over ask first?** It's next to Finish, and after a reload nothing brings the draft back.
- **Should finishing a town again clear the gutters that hang in it?** Rule 13 says so, and that Undo
  brings them back. But nothing on the page says it, and after a reload they're gone.
- **Should a link be refused aloud if its `#town=` is damaged?** With `#Town=` or `#twn=`, or cut off
  just after the `#`, it opens the usual town with no message. Damage after that is refused as it should be.

### What else I tried, and found sound

- Fifteen random towns, drawn a gutter at a time, against a model of the rain written apart from the
  page: each house's water, the totals, Order what arrives, the Ready line, Finish, the link in a new
  browser, following every hint to a star, and My best after Clear and a reload.
- Straight drags at ten slopes and three speeds, drags to a sign and off the board, the workshop's tools
  at the edges of the hill, Undo in a field and behind a dialog, and making a town on a phone.
- Fifteen odd names through Finish, a reload and a link, such as emoji, Hebrew, markup, JSON and a NUL.
- Two tabs that take turns, a frozen tab, one brought back by Back, and removing a town that another
  tab has won. Storage that's full or blocked, and nine kinds of damage to the made towns and the draft.
- A save of 1,000 towns, whole and damaged, and 101 made towns. Nothing took over a second.
