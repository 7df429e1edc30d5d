// The gutters and the wins of one town, whichever page saved them.
import ../grid { Gutter }
import ../plan { Plan }
import ../puzzle { is_solved, winning_plan }
import ../town { Town }

// Of two equal wins, the later is listed later. A damaged one may not solve the town.
pub data TownRecord { gutters: List<Gutter> = [], wins: List<List<Gutter>> = [] }

// What My best hangs.
pub fn TownRecord.best_win(self, town: Town) -> Plan? {
  // It's one of the wins, and the latest among equals.
  claim if result is some(best) { is_latest(town, best, @wins) }

  // If any of them solves the town, there's a best to hang, and it's no longer.
  claim every rival in @wins { is_as_good(town, result, rival) }
  claim if result is some(best) { is_solved(best) and identical(best.town, town) }

  var shortest: Plan? = none
  for i, gutters in @wins {
    invariant if shortest is some(best) { is_latest(town, best, @wins[..i]) }

    won = winning_plan(town, gutters) else continue
    if shortest is some(kept) and kept.gutters.size < won.gutters.size { continue }
    shortest = won
  }

  shortest
}

// If the rival gutters solve the town, the plan does too, and with no more lengths.
spec fn is_as_good(town: Town, plan: Plan?, rival: [Gutter]) -> Bool {
  if winning_plan(town, rival) is some(won) {
    plan is some(best) and is_solved(best) and best.gutters.size <= won.gutters.size
  }
}

// The plan is one of the wins, and every later one is longer.
spec fn is_latest(town: Town, plan: Plan, wins: [List<Gutter>]) -> Bool {
  any i in 0..wins.size {
    winning_plan(town, wins[i]) == plan and every later in i + 1..wins.size {
      if winning_plan(town, wins[later]) is some(won) { won.gutters.size > plan.gutters.size }
    }
  }
}
