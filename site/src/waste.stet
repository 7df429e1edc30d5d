// The lengths of gutter that make no difference to the rain.
import ./grid { Gutter }
import ./plan { Plan }
import ./rain { pour }

// No rain reaches its start, or it's alone there and only leads where the rain would fall anyway.
pub spec fn is_wasted(plan: Plan, gutter: Gutter) -> Bool {
  pour(plan).at(gutter.from).total() == 0
    or (gutter.slope == :down
      and every other in plan.gutters { other.from != gutter.from or other == gutter })
}

pub fn useful_gutters(plan: Plan) -> List<Gutter> {
  claim result == plan.gutters.filter(gutter => not is_wasted(plan, gutter))

  rainfall = pour(plan)
  plan.gutters.filter(gutter => {
    is_lone_drop = gutter.slope == :down and plan.arms(gutter.from) == 1
    not is_lone_drop and not rainfall.at(gutter.from).is_empty()
  })
}
