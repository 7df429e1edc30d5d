import ./mix { Pigment }
import ./samples { hamlet }

test "the streams that are drawn into a peg add up to its water" (gutters: List<Gutter>) {
  plan =
    Plan.from(hamlet(), [Gutter(2, 0, :right), Gutter(4, 0, :left), Gutter(4, 0, :down)] + gutters)
  rainfall = rain.pour(plan)
  streams = streams_of(plan, rainfall)
  for peg in all_pegs.filter(below => below.row > 0) {
    arriving = streams.filter(stream => stream.course.to() == peg)
    for pigment in Pigment.all {
      expect arriving.sum(stream => stream.water.amount(pigment))
        == rainfall.at(peg).amount(pigment)
    }
  }
}
