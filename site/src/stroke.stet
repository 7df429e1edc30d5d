// One drag of the pointer, as a run of gutters from the peg where it began.
import ./grid { Gutter, Peg, Slope }
import ./plan { Plan, Refusal }

pub type Stroke { start: Peg, aim: Peg, gutters: List<Gutter> }

// Why a stroke stopped short of where it was aimed.
pub type Mishap = uphill | too_flat | refused(Refusal)

pub fn Stroke.new(start: Peg) -> Stroke { Stroke { start, aim: start, gutters: [] } }

pub fn Stroke.tip(self) -> Peg { @gutters.last().map(gutter => gutter.to()) else @start }

// Leads the stroke as near to the peg as it can go. Aiming back up the hill shortens it.
pub fn Stroke.aim_at(edit self, peg: Peg) {
  @aim = peg
  @gutters.retain(gutter => gutter.to().row < peg.row)
  while @tip().row < peg.row {
    from = @tip()
    @gutters.push(Gutter { from, slope: slope_toward(from, peg) })
  }
}

fn slope_toward(from: Peg, to: Peg) -> Slope {
  if to.column < from.column { :left } else if to.column > from.column { :right } else { :down }
}

// Hangs the stroke's gutters from the top down, as far as the first that's refused.
pub fn Stroke.hang_on(self, edit plan: Plan) -> ignorable Mishap? {
  for gutter in @gutters {
    if plan.hang(gutter) is some(reason) { return :refused(reason) }
  }

  if @aim.row < @start.row { :uphill } else if @tip() != @aim { :too_flat } else { none }
}
