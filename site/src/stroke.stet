// One drag of the pointer, as a run of gutters from the peg where it began.
import ./grid { Gutter, Peg, Slope }
import ./plan { Plan, Refusal }
import ./town { Town }

pub type Stroke { start: Peg, aim: Peg, gutters: List<Gutter> }
  // Each gutter begins where the one before it ends.
  claim every i, gutter in @gutters {
    gutter.from == if i == 0 { @start } else { @gutters[i - 1].to() }
  }
  claim every i, gutter in @gutters { gutter.from.row == @start.row + i }

// Why a stroke stopped short of where it was aimed.
pub type Mishap = uphill | too_flat | refused(Refusal)

pub fn Stroke.new(start: Peg) -> Stroke { Stroke { start, aim: start, gutters: [] } }

pub fn Stroke.tip(self) -> Peg { @gutters.last().map(gutter => gutter.to()) else @start }

// Leads the stroke as near to the peg as it can go. Aiming back up the hill shortens it.
pub fn Stroke.aim_at(edit self, peg: Peg) {
  claim never panics
  claim terminates
  claim @tip().row == max(peg.row, @start.row)
  claim if can_reach(old @tip(), peg) { @tip() == peg }

  @aim = peg
  @gutters.retain(gutter => gutter.to().row < peg.row)
  while @tip().row < peg.row {
    invariant if can_reach(old @tip(), peg) { can_reach(@tip(), peg) }

    from = @tip()
    @gutters.push(Gutter { from, slope: slope_toward(from, peg) })
  }
}

// People drag to the middle of a house, and mean its roof.
pub fn Stroke.drag_to(edit self, town: Town, peg: Peg) {
  // Whichever way the pointer came, a drag to a house ends at its roof, unless that's too flat.
  claim every house in town.houses {
    roof = house.roof
    is_on_house = peg.column == roof.column and roof.row <= peg.row <= roof.row + 1
    is_steep_enough = (roof.column - @start.column).abs() <= roof.row - @start.row
    if is_on_house and is_steep_enough { @tip() == roof and @aim == roof }
  }

  // A stroke that falls short is judged by where the pointer really is.
  claim @tip() == @aim or @aim == peg
  claim @start == old @start

  meant = if town.site(peg) == :wall { Peg(peg.column, peg.row - 1) } else { peg }
  if town.site(meant) == :roof and can_reach(@start, meant) {
    // On its way to a wall, the pointer passes below the gutters that would reach the roof.
    while not can_reach(@tip(), meant) { _ = @gutters.pop() }
    @aim_at(meant)
  } else {
    @aim_at(peg)
  }
}

fn can_reach(from: Peg, to: Peg) -> Bool { (to.column - from.column).abs() <= to.row - from.row }

fn slope_toward(from: Peg, to: Peg) -> Slope {
  if to.column < from.column { :left } else if to.column > from.column { :right } else { :down }
}

// Hangs the stroke's gutters from the top down, as far as the first that's refused.
pub fn Stroke.hang_on(self, edit plan: Plan) -> ignorable Mishap? {
  // A stroke never costs the player a gutter, or hangs one that wasn't drawn.
  claim every gutter in old plan.gutters { plan.gutters.has(gutter) }
  claim every gutter in plan.gutters { old plan.gutters.has(gutter) or @gutters.has(gutter) }
  claim identical(plan.town, old plan.town)

  // It never stops short without a reason.
  claim if result is none {
    @tip() == @aim and every gutter in @gutters { plan.gutters.has(gutter) }
  }

  // The reason is true, so it can't refuse a gutter that the plan would take.
  claim match result {
    none => true
    some(:uphill) => @aim.row < @start.row
    some(:too_flat) => @tip() != @aim and every gutter in @gutters { plan.gutters.has(gutter) }
    some(:refused(reason)) => any gutter in @gutters {
      not plan.gutters.has(gutter) and plan.refusal(gutter) == reason
    }
  }

  for gutter in @gutters {
    if plan.hang(gutter) is some(reason) { return :refused(reason) }
  }

  if @aim.row < @start.row { :uphill } else if @tip() != @aim { :too_flat } else { none }
}
