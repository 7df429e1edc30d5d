expect color_of(Mix {}) == colors.rgb(176, 178, 182)
expect color_of(Mix { red: 7 }) == colors.rgb(226, 56, 56)
expect color_of(Mix { yellow: 1 }) == colors.rgb(255, 214, 46)
expect color_of(Mix { blue: 2048 }) == colors.rgb(42, 110, 224)
expect color_of(Mix { red: 64, yellow: 64 }) == colors.rgb(250, 138, 30)
expect color_of(Mix { red: 1024, blue: 1024 }) == colors.rgb(142, 64, 184)
expect color_of(Mix { yellow: 512, blue: 512 }) == colors.rgb(54, 172, 84)
expect color_of(Mix { red: 3, yellow: 3, blue: 3 }) == colors.rgb(110, 82, 58)

// This is halfway from red to orange.
expect color_of(Mix { red: 2, yellow: 1 }) == colors.rgb(238, 97, 43)

// Degrees around the color wheel, on which red is 0, yellow 60, green 120 and blue 240.
fn hue_of(mix: Mix) -> F64 {
  color = color_of(mix)
  (red, green, blue) = (F64(color.red()), F64(color.green()), F64(color.blue()))
  degrees = ((green - blue) * 3.0.sqrt()).atan2(2.0 * red - green - blue).to_degrees()
  if degrees < 0.0 { degrees + 360.0 } else { degrees }
}

// This knows none of the palette's numbers, so it should still hold if they're changed.
test "a blend of two colors lies between them on the color wheel, in order of its proportions" {
  var wheel = List<Mix>()
  for parts in 0..16 { wheel.push(Mix { red: 16 - parts, yellow: parts }) }
  for parts in 0..16 { wheel.push(Mix { yellow: 16 - parts, blue: parts }) }
  for parts in 0..16 { wheel.push(Mix { blue: 16 - parts, red: parts }) }
  for i in 1..wheel.size { expect hue_of(wheel[i - 1]) < hue_of(wheel[i]) }
}

test "water has a door's color if it has that recipe's proportions, and not if it has another's" {
  var recipes = Map<u32, Mix>()
  for i in 0..9 * 9 * 9 {
    mix = Mix { red: i % 9, yellow: i / 9 % 9, blue: i / 81 }
    expect recipes.get_or_insert(color_of(mix).rgba, mix.lowest_terms()) == mix.lowest_terms()
    for scale in [3, 100, 256] {
      water = Mix { red: mix.red * scale, yellow: mix.yellow * scale, blue: mix.blue * scale }
      expect color_of(water) == color_of(mix)
    }
  }
}
