// The lengths of gutter that make no difference to the rain.
import ./grid { Gutter, Peg }
import ./mix { Pigment }
import ./plan { Plan }
import ./rain { pour }
import ./spout { outflow }

// No rain reaches its start, or it's alone there and only leads where the rain would fall anyway.
pub spec fn is_wasted(plan: Plan, gutter: Gutter) -> Bool {
  pour(plan).at(gutter.from).total() == 0
    or (gutter.slope == :down
      and every other in plan.gutters { other.from != gutter.from or other == gutter })
}

pub fn useful_gutters(plan: Plan) -> List<Gutter> {
  claim result == plan.gutters.filter(gutter => not is_wasted(plan, gutter))

  rainfall = pour(plan)
  plan.gutters.filter(gutter => {
    is_lone_drop = gutter.slope == :down and plan.arms(gutter.from) == 1
    not is_lone_drop and not rainfall.at(gutter.from).is_empty()
  })
}

// Whether `trimmed` has all but the wasted gutters, in a town that's built the same.
pub spec fn is_trimmed(plan: Plan, trimmed: Plan) -> Bool {
  plan.town.clouds == trimmed.town.clouds
    and every peg: Peg { plan.town.site(peg) == trimmed.town.site(peg) }
    and every gutter: Gutter {
      trimmed.gutters.has(gutter) == (plan.gutters.has(gutter) and not is_wasted(plan, gutter))
    }
}

// Leaving out the wasted lengths changes the water at no peg, and wastes none of the others.
pub proof fn trimming_is_harmless(plan: Plan, trimmed: Plan) {
  require is_trimmed(plan, trimmed)
  claim every peg: Peg { pour(trimmed).at(peg) == pour(plan).at(peg) }
  claim every gutter in trimmed.gutters { not is_wasted(trimmed, gutter) }

  prove every peg: Peg {
    every pigment: Pigment {
      drops = pour(plan).at(peg).amount(pigment)
      outflow(plan, peg, drops) == outflow(trimmed, peg, drops)
    }
  } by {
    steers_alike(plan, trimmed, peg, :red)
    steers_alike(plan, trimmed, peg, :yellow)
    steers_alike(plan, trimmed, peg, :blue)
  }

  rain.pours_alike_where_wet(plan, trimmed)
}

proof fn steers_alike(plan: Plan, trimmed: Plan, peg: Peg, pigment: Pigment) {
  require is_trimmed(plan, trimmed)

  spec drops = pour(plan).at(peg).amount(pigment)
  claim outflow(plan, peg, drops) == outflow(trimmed, peg, drops)
}
