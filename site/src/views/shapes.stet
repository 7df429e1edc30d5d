// Each pigment has a shape, so that it can be told from the others without its color.
import ../mix { Pigment }

// Each is about 24 across, around its origin, with room there for a digit.
pub table Shape | path: Str {
  triangle      | "M0-17L15 11H-15Z"
  circle        | "M-12 0a12 12 0 0 1 24 0a12 12 0 0 1-24 0Z"
  square        | "M-11-11H11V11H-11Z"
}

pub table shape_of(pigment: Pigment) -> Shape {
  :red    => :triangle
  :yellow => :circle
  :blue   => :square
}

// This goes in a picture.
pub view PigmentShape(pigment: Pigment, x: F64 = 0.0, y: F64 = 0.0, scale: F64 = 1.0) {
  <path
    class="shape"
    data-pigment={pigment.name}
    d={shape_of(pigment).path}
    transform="translate({x} {y}) scale({scale})"
  />
}

// This goes in a line of text.
pub view PigmentIcon(pigment: Pigment) {
  <svg viewBox="-18 -20 36 36" aria-hidden="true"><PigmentShape pigment={pigment}/></svg>
}
