// What one peg does with the water that reaches it.
import ./grid { Peg, Slope, columns }
import ./plan { Plan }

// The drops that leave along each slope, and those that a roof or a drain keeps.
pub data Outflow { left: Int = 0, down: Int = 0, right: Int = 0, kept: Int = 0 }

pub fn Outflow.along(self, slope: Slope) -> Int {
  match slope {
    :left => @left
    :down => @down
    :right => @right
  }
}

pub fn outflow(plan: Plan, peg: Peg, drops: Int) -> Outflow {
  claim result.kept == if plan.town.site(peg) is :roof | :drain { drops } else { 0 }

  // A single gutter takes the whole stream, and each arm of a fork takes half.
  claim every slope: Slope {
    if plan.has_arm(peg, slope) and drops % 2 == 0 { result.along(slope) * plan.arms(peg) == drops }
  }

  // With no gutter to carry it, water falls straight down.
  claim if every slope: Slope { not plan.has_arm(peg, slope) } {
    result.down + result.kept == drops
  }

  // Water only moves sideways in a gutter.
  claim plan.has_arm(peg, :left) or result.left == 0
  claim plan.has_arm(peg, :right) or result.right == 0

  // Nothing is lost at the peg, or over the side of the hill.
  claim if drops % 2 == 0 {
    result.left + result.down + result.right + result.kept == drops
  }

  claim (peg.column > 0 or result.left == 0) and (peg.column < columns - 1 or result.right == 0)

  if plan.town.collects_at(peg) { return Outflow { kept: drops } }
  arms = plan.arms(peg)
  if arms == 0 { return Outflow { down: drops } }
  share = if arms == 1 { drops } else { drops / 2 }
  Outflow {
    left: if plan.has_arm(peg, :left) { share } else { 0 },
    down: if plan.has_arm(peg, :down) { share } else { 0 },
    right: if plan.has_arm(peg, :right) { share } else { 0 },
  }
}
