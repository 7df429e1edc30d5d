// The color of a mixture. Screens mix light, in which yellow and blue make gray, so this blends
// between the colors that a painter would expect (Gossett and Chen's RYB cube).
import colors { Color }
import ./mix { Mix }

data Rgb { red: F64, green: F64, blue: F64 }

fn Rgb.new(red: F64, green: F64, blue: F64) -> Rgb { Rgb { red, green, blue } }

table corner(has_red: Bool, has_yellow: Bool, has_blue: Bool) -> Rgb {
  false | false | false => Rgb(176.0, 178.0, 182.0)
  true  | false | false => Rgb(226.0, 56.0, 56.0)
  false | true  | false => Rgb(255.0, 214.0, 46.0)
  false | false | true  => Rgb(42.0, 110.0, 224.0)
  true  | true  | false => Rgb(250.0, 138.0, 30.0)
  false | true  | true  => Rgb(54.0, 172.0, 84.0)
  true  | false | true  => Rgb(142.0, 64.0, 184.0)
  true  | true  | true  => Rgb(110.0, 82.0, 58.0)
}

// Only the proportions matter, and no water at all is the gray of an unpainted wall.
pub fn color_of(mix: Mix) -> Color {
  strongest = max(max(mix.red, mix.yellow), max(mix.blue, 1))
  var color = Rgb(0.0, 0.0, 0.0)
  for has_red in [false, true] {
    for has_yellow in [false, true] {
      for has_blue in [false, true] {
        weight = nearness(has_red, mix.red, strongest) * nearness(has_yellow, mix.yellow, strongest)
          * nearness(has_blue, mix.blue, strongest)
        color.add(corner(has_red, has_yellow, has_blue), weight)
      }
    }
  }

  colors.rgb(byte(color.red), byte(color.green), byte(color.blue))
}

fn byte(channel: F64) -> u8 { u8(channel.round().to_int_clamped(0, 255)) }

fn nearness(corner_has_it: Bool, amount: Int, strongest: Int) -> F64 {
  strength = F64(amount) / F64(strongest)
  if corner_has_it { strength } else { 1.0 - strength }
}

fn Rgb.add(edit self, other: Rgb, weight: F64) {
  @red += other.red * weight
  @green += other.green * weight
  @blue += other.blue * weight
}
