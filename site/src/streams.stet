// The water between the pegs, as the picture needs it.
import ./grid { Gutter, Peg, Slope, all_pegs }
import ./mix { Mix }
import ./plan { Plan }
import ./rain { Rainfall }
import ./spout { outflow }

// Falling water takes the course that an upright gutter would.
pub data Stream { course: Gutter, water: Mix, is_falling: Bool }

pub fn streams_of(plan: Plan, rainfall: Rainfall) -> List<Stream> {
  // Water is only shown going sideways in a gutter, and only shown falling where there's none.
  claim every stream in result {
    if stream.is_falling {
      stream.course.slope == :down and plan.arms(stream.course.from) == 0
    } else {
      plan.gutters.has(stream.course)
    }
  }

  var streams = List<Stream>()
  for peg in all_pegs {
    source = rainfall.at(peg)
    if source.is_empty() { continue }
    for slope in Slope.all {
      course = peg.gutter(slope) else continue
      water = carried(plan, course, source)
      if not water.is_empty() {
        streams.push(Stream { course, water, is_falling: not plan.gutters.has(course) })
      }
    }
  }

  streams
}

fn carried(plan: Plan, course: Gutter, source: Mix) -> Mix {
  Mix {
    red: outflow(plan, course.from, source.red).along(course.slope),
    yellow: outflow(plan, course.from, source.yellow).along(course.slope),
    blue: outflow(plan, course.from, source.blue).along(course.slope),
  }
}

// The pegs at which a new stream begins, which are the junctions and the ends of each fork.
pub fn changes_in(streams: [Stream]) -> List<Peg> {
  courses = streams.map(stream => stream.course)
  all_pegs.filter(peg => match courses.filter(course => course.to() == peg) {
    [] => false
    [only] => courses.count(course => course.from == only.from) > 1
    else => true
  })
}
