// Playing without a pointer. Some keys work anywhere, and the rest drive a cursor on the board.
import widgets/shortcuts { Command, Listener }
import ./game
import ./grid { Peg, Slope, columns, rows }
import ./hinting
import ./moves
import ./stroke { Stroke }
import ./tool { Tool }
import ./toolbox
import ./weather

pub type Action =
  | rain
  | undo
  | redo
  | hint
  | move(across: Int, down: Int)
  | toggle(Slope)
  | choose(Tool)
  | use_tool

pub const page_commands: List<Command<Action>> = [
  Command { id: :rain, label: "Start or stop the rain", keys: "r" },
  Command { id: :hint, label: "Show a hint", keys: "h" },
  Command { id: :undo, label: "Undo", keys: "mod+z" },
  Command { id: :redo, label: "Redo", keys: "mod+shift+z" },
]

pub const board_commands: List<Command<Action>> = [
  Command { id: :move(-1, 0), label: "Move left", keys: "left" },
  Command { id: :move(1, 0), label: "Move right", keys: "right" },
  Command { id: :move(0, -1), label: "Move up", keys: "up" },
  Command { id: :move(0, 1), label: "Move down", keys: "down" },
  Command { id: :toggle(:left), label: "Gutter to the left, on or off", keys: "a" },
  Command { id: :toggle(:down), label: "Gutter straight down, on or off", keys: "s" },
  Command { id: :toggle(:right), label: "Gutter to the right, on or off", keys: "d" },
]

pub const workshop_commands: List<Command<Action>> = [
  Command { id: :choose(:gutters), label: "Gutters tool", keys: "1" },
  Command { id: :choose(:house), label: "House tool", keys: "2" },
  Command { id: :choose(:chimney), label: "Chimney tool", keys: "3" },
  Command { id: :choose(:move), label: "Move tool", keys: "4" },
  Command { id: :choose(:remove), label: "Remove tool", keys: "5" },
  Command { id: :use_tool, label: "Use the tool at the cursor", keys: "enter" },
]

pub live hillside_commands = if game.draft is none {
  board_commands
} else {
  board_commands + workshop_commands
}

var listener = Listener()
pub var cursor = Peg(columns / 2, 0)
pub var is_in_use = false

pub fn press(event: KeyEvent, commands: [Command<Action>]) {
  chosen = @listener.press(event, commands) else return
  match chosen {
    :rain => weather.toggle()
    :undo => game.step_back()
    :redo => game.step_forward()
    :hint => hinting.show_next()
    :move(across, down) => move_cursor(across, down)
    :toggle(slope) => toggle_gutter(slope)
    :choose(tool) => toolbox.choose(tool)
    :use_tool => {
      @is_in_use = true
      toolbox.use_at(@cursor)
    }
  }
}

pub fn put_away() { @is_in_use = false }

fn move_cursor(across: Int, down: Int) {
  @is_in_use = true
  column = (@cursor.column + across).clamp(0, columns - 1)
  @cursor = Peg(column, (@cursor.row + down).clamp(0, rows - 1))
}

// The cursor follows a new gutter, so that a run of them can be typed.
fn toggle_gutter(slope: Slope) {
  @is_in_use = true
  gutter = @cursor.gutter(slope) else return
  if game.plan.gutters.has(gutter) {
    moves.take_down(gutter)
    return
  }

  var step = Stroke(gutter.from)
  step.aim_at(gutter.to())
  moves.hang(step)
  if game.plan.gutters.has(gutter) { @cursor = gutter.to() }
}
