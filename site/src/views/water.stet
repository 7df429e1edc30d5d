// The rain on its way down. A stream has the color of its mixture, and is wider if it carries more.
import ../geometry { line_between }
import ../mix { Mix, drops_per_cloud }
import ../paint { color_of }
import ../runoff
import ../streams { Stream }
import ../weather
import ./gutters { Bridges }

// Where two gutters cross, the one that slopes left goes over the other.
pub view Water() {
  live running = runoff.streams.filter(stream => weather.has_reached(stream.course.from))

  <Streams streams={@running.filter(stream => stream.course.slope != :left)}/>
  <Bridges/>
  <Streams streams={@running.filter(stream => stream.course.slope == :left)}/>
}

view Streams(streams: [Stream]) {
  for stream in streams key line_of(stream) {
    <g
      class="stream"
      class.falling={stream.is_falling}
      stroke="{color_of(stream.water)}"
      stroke-width="{width_of(stream.water)}"
    >
      <path class="body" d={line_of(stream)} pathLength="1"/>
      <path class="ripples" d={line_of(stream)} pathLength="54"/>
    </g>
  }
}

fn line_of(stream: Stream) -> Text { line_between(stream.course.from, stream.course.to()) }

fn width_of(water: Mix) -> F64 {
  2.0 + 7.5 * (F64(water.total()) / F64(drops_per_cloud)).sqrt()
}
