// The workshop's tools, and what the one in hand is about to do.
import ../game
import ../geometry { placed_at }
import ../grid { Peg }
import ../keyboard
import ../mix { Mix, Pigment }
import ../pointer
import ../tool { Tool }
import ../toolbox
import ../town { Town }
import ../wording
import ./buildings { Chimney, Cloud, House }

pub view ToolPicker() {
  <div class="picker">
    <div class="segmented" role="group" aria-label="Tool">
      for tool in Tool.all {
        <button aria-pressed={toolbox.tool == tool} on.click={toolbox.choose(tool)}>
          {tool.label}
        </button>
      }
    </div>
    <p id="tool-report" class="muted" role="status">
      {wording.instruct(toolbox.tool, toolbox.held is not none)}
    </p>
  </div>
}

// Two houses may have the same order, so only their names say which form is whose.
pub view HouseNames() {
  for house in game.town.houses key house.name {
    <text class="house-name" transform={placed_at(house.roof)} y="48">{house.name}</text>
  }
}

pub view ToolMarks() {
  live aim: Peg? = if keyboard.is_in_use {
    keyboard.cursor
  } else {
    pointer.position.map(point => point.nearest_peg())
  }

  if toolbox.held is some(peg) { <circle class="held" transform={placed_at(peg)} r="13"/> }

  peg = @aim else return

  if town_after_using_tool(peg) is some(town) { <Additions town={town}/> }
  <circle class="aim" transform={placed_at(peg)} r="13"/>
}

fn town_after_using_tool(peg: Peg) -> Town? {
  changed = (try game.draft).changed(try toolbox.change_at(peg)) catch _ { return none }
  changed.plan.town
}

view Additions(town: Town) {
  <g class="ghostly">
    for i, chimney in town.chimneys key i {
      if not game.town.chimneys.has(chimney) { <Chimney chimney={chimney}/> }
    }
    for i, house in town.houses key i {
      if not game.town.houses.has(house) { <House house={house} water={Mix {}}/> }
    }
    for pigment in Pigment.all {
      peg = town.clouds.peg(pigment)
      if peg != game.town.clouds.peg(pigment) { <Cloud pigment={pigment} peg={peg}/> }
    }
  </g>
}
