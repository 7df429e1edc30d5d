// Whether it's raining, and how far down the hill the water has got.
import ./grid { Peg, rows }

// water.css takes this long to run a stream from one row to the next.
const time_per_row = 130ms

var wet_rows = 0

pub live is_raining = @wet_rows > 0
pub live has_reached_street = @wet_rows == rows

pub fn has_reached(peg: Peg) -> Bool { peg.row < @wet_rows }

action start() {
  restart if running

  for count in 1..=rows {
    @wet_rows = count
    await sleep(time_per_row)
  }
}

pub fn stop() {
  start.stop()
  @wet_rows = 0
}

pub fn toggle() {
  if @is_raining { stop() } else { start() }
}
