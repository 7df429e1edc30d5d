// The tool that the maker has in hand. The pointer and the keyboard both work it a peg at a time.
import ./draft { Change }
import ./editing
import ./game
import ./grid { Peg }
import ./moves
import ./notice
import ./tool { Tool, thing_at }

pub var tool = Tool.gutters

// The first peg, for a tool that takes two.
pub var held: Peg? = none

pub live is_building = @tool != :gutters

task put_away_on_leaving {
  restart on game.place

  choose(:gutters)
}

// Undo or another tab may have taken away what was held.
task let_go_on_rebuilding {
  restart on game.town

  let_go()
}

pub fn choose(chosen: Tool) {
  moves.cancel_stroke()
  let_go()
  @tool = chosen
}

pub fn let_go() { @held = none }

pub fn hold(peg: Peg) {
  let_go()
  if @tool == :move and thing_at(game.town, peg) is none {
    notice.show("There's no cloud, house or chimney there to move.", kind: :warning)
  } else if @tool.takes_two_pegs {
    @held = peg
  }
}

// What using the tool at the peg would do.
pub fn change_at(peg: Peg) -> Change? {
  from = if @tool.takes_two_pegs { try @held } else { peg }
  @tool.change(game.town, from, peg)
}

pub fn release_at(peg: Peg) {
  if change_at(peg) is some(change) {
    editing.change_draft(change)
  } else if @tool == :remove {
    editing.refuse(:nothing_there)
  }

  let_go()
}

pub fn use_at(peg: Peg) {
  if @tool.takes_two_pegs and @held is none { hold(peg) } else { release_at(peg) }
}
