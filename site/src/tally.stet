// Where the rain ends up, for the totals that the player reads.
import ./grid { Peg, all_pegs, columns }
import ./mix { drops_per_cloud }
import ./plan { Plan }
import ./rain { Rainfall, pour }
import ./town { House, Town }

part proofs/tally

// The drops that reach the houses, and those that go down the drains.
pub data Tally { delivered: Size, drained: Size }

pub fn tally_of(plan: Plan) -> Tally {
  claim result.delivered == plan.town.houses.sum(house => pour(plan).at(house.roof).total())

  // No rain vanishes from the totals, and none is counted twice.
  claim result.delivered + result.drained == 3 * drops_per_cloud

  (town, rainfall) = (plan.town, pour(plan))
  drains = all_pegs.filter(peg => town.site(peg) == :drain)
  proof rain.pegs_keep_all(plan, rainfall)
  proof roofs_and_drains(town, rainfall)
  Tally {
    delivered: town.houses.sum(house => rainfall.at(house.roof).total()),
    drained: drains.sum(peg => rainfall.at(peg).total()),
  }
}
