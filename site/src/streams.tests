import ./atlas
import ./mix { Pigment }
import ./samples { hamlet, scattered_gutters }

test "the streams that are drawn into a peg add up to its water" (gutters: List<Gutter>) {
  plan =
    Plan.from(hamlet(), [Gutter(2, 0, :right), Gutter(4, 0, :left), Gutter(4, 0, :down)] + gutters)
  rainfall = rain.pour(plan)
  streams = streams_of(plan, rainfall)
  for peg in all_pegs.filter(below => below.row > 0) {
    arriving = streams.filter(stream => stream.course.to() == peg)
    for pigment in Pigment.all {
      expect arriving.sum(stream => stream.water.amount(pigment))
        == rainfall.at(peg).amount(pigment)
    }
  }
}

test "in any town, the streams carry each peg's water in and out" (seed: u32) {
  plan = scattered_gutters(atlas.puzzle_at(Int(seed % 40) + 1).town, seed)
  rainfall = rain.pour(plan)
  streams = streams_of(plan, rainfall)
  for peg in all_pegs {
    arriving = streams.filter(stream => stream.course.to() == peg)
    leaving = streams.filter(stream => stream.course.from == peg)
    for pigment in Pigment.all {
      drops = rainfall.at(peg).amount(pigment)
      expect arriving.sum(stream => stream.water.amount(pigment))
        == if peg.row == 0 { 0 } else { drops }
      expect leaving.sum(stream => stream.water.amount(pigment))
        == if plan.town.collects_at(peg) { 0 } else { drops }
    }
  }
}
