// The gutters that a player has hung in a town.
import ./grid { Gutter, Peg, Slope }
import ./town { Town, is_on_shaft }

pub type Refusal = chimney | wall | end_of_the_line | crowded_fork | out_of_gutter

pub type Plan { pub readonly town: Town, pub readonly gutters: List<Gutter> }
  claim @gutters.size <= @town.gutter_limit
  // No gutter touches a chimney or a wall, or takes water back from a roof or a drain.
  claim every gutter in @gutters {
    @town.site(gutter.from) == :open and @town.site(gutter.to()) is :open | :roof | :drain
  }
  // Whatever `site` says, no gutter is hung through a chimney, however tall that is.
  claim every gutter in @gutters {
    every chimney in @town.chimneys {
      not is_on_shaft(chimney, gutter.from) and not is_on_shaft(chimney, gutter.to())
    }
  }
  // No length is paid for twice.
  claim every later in 0..@gutters.size {
    every earlier in 0..later { @gutters[earlier] != @gutters[later] }
  }
  // A fork has two arms, and never three.
  claim every gutter in @gutters {
    any slope: Slope { not has_arm(@gutters, gutter.from, slope) }
  }

pub fn Plan.new(take town: Town) -> Plan { Plan { town, gutters: [] } }

// Hangs those of the gutters that the town allows, which suits a list that was saved.
pub fn Plan.from(take town: Town, gutters: [Gutter]) -> Plan {
  claim identical(result.town, old town)
  claim every gutter in result.gutters { gutters.has(gutter) }
  claim if are_allowed(old town, gutters) { result.gutters == gutters }

  var plan = Plan(town)
  for i, gutter in gutters {
    invariant identical(plan.town, old town)
    invariant if are_allowed(plan.town, gutters) { plan.gutters == gutters[..i] }

    _ = plan.hang(gutter)
  }

  plan
}

// A plan that's saved and loaded again has lost nothing.
pub proof fn loads_as_saved(plan: Plan) {
  claim Plan.from(plan.town, plan.gutters).gutters == plan.gutters
}

fn has_arm(gutters: [Gutter], peg: Peg, slope: Slope) -> Bool {
  gutters.any(gutter => gutter.from == peg and gutter.slope == slope)
}

pub fn Plan.has_arm(self, peg: Peg, slope: Slope) -> Bool {
  claim result == (peg.gutter(slope) is some(gutter) and @gutters.has(gutter))

  has_arm(@gutters, peg, slope)
}

// How many gutters lead away from the peg.
pub fn Plan.arms(self, peg: Peg) -> Int {
  claim result == @gutters.count(gutter => gutter.from == peg)
  claim result <= 2

  Slope.all.count(slope => @has_arm(peg, slope))
}

// The gutters that slope left across one that slopes right.
pub fn Plan.crossings(self) -> List<Gutter> {
  @gutters.filter(
    gutter => gutter.slope == :left and @has_arm(Peg(gutter.to().column, gutter.from.row), :right)
  )
}

// The order in which they were hung doesn't matter.
pub fn Plan.has_same_gutters(self, other: Plan) -> Bool {
  claim result == every gutter: Gutter { @gutters.has(gutter) == other.gutters.has(gutter) }

  @gutters.all(gutter => other.gutters.has(gutter))
    and other.gutters.all(gutter => @gutters.has(gutter))
}

pub fn Plan.spare_lengths(self) -> Size { @town.gutter_limit - @gutters.size }

pub fn Plan.refusal(self, gutter: Gutter) -> Refusal? {
  (start, end) = (@town.site(gutter.from), @town.site(gutter.to()))
  if start is :roof | :drain { return :end_of_the_line }
  if start == :chimney or end == :chimney { return :chimney }
  if start == :wall or end == :wall { return :wall }
  if @arms(gutter.from) >= 2 { return :crowded_fork }
  if @spare_lengths() == 0 { :out_of_gutter } else { none }
}

// Returns the reason if the gutter can't be hung. Going over one that's there already is free.
pub fn Plan.hang(edit self, gutter: Gutter) -> Refusal? {
  spec place = old @town
  spec is_clear =
    place.site(gutter.from) == :open and place.site(gutter.to()) is not :wall | :chimney
  spec has_room = old @arms(gutter.from) < 2 and old @gutters.size < place.gutter_limit
  claim (result is none) == (old @gutters.has(gutter) or (is_clear and has_room))

  // The reason that's given is true.
  spec ends = [place.site(gutter.from), place.site(gutter.to())]
  claim match result {
    none => true
    some(:chimney) => ends.has(:chimney)
    some(:wall) => ends.has(:wall)
    some(:end_of_the_line) => ends[0] is :roof | :drain
    some(:crowded_fork) => old @arms(gutter.from) == 2
    some(:out_of_gutter) => old @gutters.size == place.gutter_limit
  }

  spec is_added = result is none and not old @gutters.has(gutter)
  claim @gutters == if is_added { old @gutters + [gutter] } else { old @gutters }
  claim identical(@town, old @town)

  if @gutters.has(gutter) { return none }
  if @refusal(gutter) is some(reason) { return reason }
  @gutters.push(gutter)
  none
}

pub fn Plan.take_down(edit self, gutter: Gutter) {
  claim @gutters == (old @gutters).filter(other => other != gutter)
  claim identical(@town, old @town)

  @gutters.retain(other => other != gutter)
}

// The same gutters in a town that has been rebuilt, without those that it now forbids.
pub fn Plan.moved_to(self, take town: Town) -> Plan {
  require town.gutter_limit >= @gutters.size
  claim identical(result.town, old town)
  claim result.gutters == @gutters.filter(gutter => is_clear(old town, gutter))

  gutters = @gutters.filter(gutter => is_clear(town, gutter))
  Plan { town, gutters }
}

// Whether nothing that's built in the town is in the gutter's way.
pub fn is_clear(town: Town, gutter: Gutter) -> Bool {
  town.site(gutter.from) == :open and town.site(gutter.to()) is not :wall | :chimney
}

// Whether the gutters could all be up at once.
spec fn are_allowed(town: Town, gutters: [Gutter]) -> Bool {
  gutters.size <= town.gutter_limit and every i, gutter in gutters {
    town.site(gutter.from) == :open
      and town.site(gutter.to()) is :open | :roof | :drain
      and not gutters[..i].has(gutter)
      and any slope: Slope { not has_arm(gutters, gutter.from, slope) }
  }
}
