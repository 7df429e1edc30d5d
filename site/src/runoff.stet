// Where the rain goes in the gutters that are on show.
import ./grid { Peg }
import ./mix { Mix }
import ./moves
import ./rain
import ./streams { streams_of }
import ./weather

pub live rainfall = rain.pour(moves.shown)
pub live streams = streams_of(moves.shown, @rainfall)

// The water that has reached the peg so far.
pub fn water_at(peg: Peg) -> Mix {
  if weather.has_reached(peg) { @rainfall.at(peg) } else { Mix {} }
}
