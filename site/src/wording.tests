import ./grid { Gutter }
import ./samples { hamlet }

expect buckets(0) == "0" and buckets(2048) == "8"
expect buckets(128) == "½" and buckets(448) == "1¾" and buckets(672) == "2⅝"
expect buckets(1) == "1/256" and buckets(304) == "19/16"

// Reads a number of buckets as a player would, and returns its numerator and denominator.
fn read_fraction(text: Str) -> (Int, Int)? {
  if text.cut('/') is (above, some(below)) { return (try above.to_int(), try below.to_int()) }
  for (glyph, above, below) in [
    ("½", 1, 2), ("¼", 1, 4), ("¾", 3, 4), ("⅛", 1, 8), ("⅜", 3, 8), ("⅝", 5, 8), ("⅞", 7, 8),
  ] {
    digits = text.strip_suffix(glyph) else continue
    whole = if digits.is_empty() { 0 } else { try digits.to_int() }
    return (whole * below + above, below)
  }

  (try text.to_int(), 1)
}

test "every amount up to all 24 buckets is written exactly" {
  for drops in 0..=24 * 256 {
    expect read_fraction(buckets(drops)) is some((above, below)) and above * 256 == drops * below
  }
}

const amber = Order { recipe: Mix { red: 1, yellow: 3 }, minimum: 8 }

expect wants(amber) == "Wants 1 red : 3 yellow, at least 8 buckets"
expect wants(Order { recipe: Mix { blue: 1 }, minimum: 1 }) == "Wants pure blue, at least 1 bucket"
expect gets(Mix { red: 384, blue: 1024 }) == "Gets 1½ red + 4 blue"

test "a verdict names what's most wrong" {
  expect verdict(amber, Mix { red: 2048, yellow: 256, blue: 1 }) == "Spoiled by blue"
  expect verdict(amber, Mix { yellow: 2048 }) == "Needs red"
  expect verdict(amber, Mix { red: 1024, yellow: 2048 }) == "Too much red"
  expect verdict(amber, Mix { red: 512, yellow: 2048 }) == "Too much yellow"
  expect verdict(amber, Mix { red: 128, yellow: 384 }) == "Right color, 6 short"
  expect verdict(amber, Mix { red: 511, yellow: 1533 }) == "Right color, 1/64 short"
  expect verdict(amber, Mix { red: 512, yellow: 1536 }) == "Just right"
}

expect praise(9, 12) == "★ 9 lengths, 3 under par!"
expect praise(13, 12) == "13 lengths. Do it in 12 for a star."

test explain {
  :too_flat                  => "That's too flat. A gutter drops one row for each step sideways."
  :refused(:wall)            => "A wall is in the way. A house takes water at its roof."
  :refused(:end_of_the_line) => "Water stops at a roof or a drain."
  :refused(:crowded_fork)    => "A fork has only two arms."
}

test "a screen reader is told of roofs, walls, drains and forks" {
  plan = Plan.from(hamlet(), [Gutter(1, 1, :right), Gutter(1, 1, :left)])
  expect describe(plan, Peg(3, 6), Mix { red: 128 })
    == "Column 4, row 7: Bakery's roof. Gets ½ red."
  expect describe(plan, Peg(3, 7), Mix {}) == "Column 4, row 8: a wall."
  expect describe(plan, Peg(6, 6), Mix {}) == "Column 7, row 7: a drain."
  expect describe(plan, Peg(1, 1), Mix {}) == "Column 2, row 2: a peg. Gutters lead left and right."
}
