// The hints that the player has asked for, one for each press.
import ./game
import ./hint { Hint, hints_for }
import ./notice

var given: List<Hint> = []
pub var latest: Hint? = none

live needed: List<Hint> = if game.puzzle is some(puzzle) {
  hints_for(puzzle, game.plan)
} else {
  []
}

pub live shown = @needed.filter(hint => @given.has(hint))
pub live next = @needed.first_where(hint => not @given.has(hint))

pub live marked_gutters =
  @shown.filter_map(hint => if hint is :take_down(gutter) { some(gutter) } else { none })

pub fn show_next() {
  hint = @next else return
  if hint is :take_down(_) and @marked_gutters.is_empty() {
    notice.show("A cross marks a gutter to take down.")
  } else if @given.is_empty() {
    notice.show("Hints outline one way to meet par, which may differ from yours.")
  }

  @given.push(hint)
  @latest = hint
}

// An outline comes back if its gutter is taken down again, but a mark is gone for good.
task forget_unneeded {
  restart on @needed

  @given = @given.filter(hint => hint is :hang(_) or @needed.has(hint))
  if @latest is some(hint) and not @needed.has(hint) { @latest = none }
}

pub fn forget_all() {
  @given.clear()
  @latest = none
}
