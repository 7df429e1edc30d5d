// The drafts that the workshop's tests share.
import bytes
import codec
import crc
import random
import ./draft { Change, Draft }
import ./grid { Gutter, Peg, Slope, columns, rows }
import ./made_town { MadeTown, finish }
import ./mix { Pigment }
import ./sketch { Sketch }
import ./zoning { house_names }

pub fn drafted(changes: [Change], gutters: [Gutter] = []) -> Draft {
  var draft = Draft()
  for change in changes { draft = draft.changed(change) }
  draft.with_gutters(gutters)
}

pub fn ember_lane(name: Str = "Ember Lane", minimum: Int = 8) -> Draft {
  drafted(
    [:rename(name), :add_house(Peg(2, 5)), :set_order("Bakery", 1, 0, 0, minimum)],
    [Gutter(1, 0, :right)],
  )
}

// It has no gutters yet. Red has to move one column right, and blue one column left.
pub fn two_roofs() -> Draft {
  drafted([
    :rename("Two Roofs"), :add_house(Peg(2, 5)), :set_order("Bakery", 1, 0, 0, 8),
    :add_house(Peg(6, 8)), :set_order("Dairy", 0, 0, 1, 8),
  ])
}

// Two Roofs as it was finished when wasted lengths counted, with 13 dragged to its roofs.
pub const code_with_waste = "hE8VbC1POj62rQK4FQHUgt8ndVkBAMAGVYLfJ3VZBwDAOv6C3yd1WQIBwKyEgt8ndVkGAcCshILfJ3VZAgLArISC3yd1WQYCwKyEgt8ndVkCA8CshILfJ3VZBgPArISC3yd1WQIEwKyEgt8ndVkGBMCshILfJ3VZBgXArISC3yd1WQYGwKyEgt8ndVkGB8CshElUd28gUm9vZnMCg8ssdUpLpYP2YTZ3KMAEBwGiA7IK3zC7Y4LfJ3VZAgVGQmFrZXJ5grF7drGD9mE2dyjAAAABCILfJ3VZBghFRGFpcnmCsXt2sYP2YTZ3KMAAAQAIYAe7c94c74"

// These bring 8 red and 4 yellow down column 3.
pub const orange_gutters: List<Gutter> = [
  Gutter(1, 0, :right), Gutter(2, 1, :right), Gutter(4, 1, :left), Gutter(4, 1, :down),
]

// These bring 1½ yellow down column 3.
pub const four_forks: List<Gutter> = [
  Gutter(4, 0, :down), Gutter(4, 0, :right), Gutter(4, 1, :down), Gutter(4, 1, :right),
  Gutter(4, 2, :left), Gutter(4, 2, :down), Gutter(4, 3, :left), Gutter(4, 3, :down),
]

// Builds at random, and then has each house order what arrives, or removes it.
pub fn random_draft(seed: Int) -> Draft {
  var rng = random.new(seed), draft = drafted([:rename("Town {seed}"), :set_spare(rng.below(6))])
  for _ in 0..rng.below(80) {
    peg = Peg(rng.below(columns), rng.below(rows))
    gutter = Peg(peg.column, peg.row / 2).gutter(Slope.all[rng.below(3)]) else continue
    draft = draft.with_gutters(draft.plan.gutters + [gutter])
    change: Change = match rng.below(8) {
      0 => :move_cloud(Pigment.all[rng.below(3)], peg.column)
      1 => :add_chimney(peg.column, peg.row, rng.below(rows))
      2 => :move_house(house_names[rng.below(5)], peg.column, peg.row)
      3 => :remove_house(house_names[rng.below(5)])
      else => :add_house(peg)
    }

    draft = draft.changed(change) catch _ { continue }
  }

  for house in copy draft.plan.town.houses {
    draft = draft.changed(:order_what_arrives(house.name)) catch _ {
      draft.changed(:remove_house(house.name))
    }
  }

  draft
}

pub fn finished(draft: Draft) -> MadeTown {
  finish(draft) else panic("the draft can't be finished")
}

// Every limit is reached: five houses, four chimneys, 30 lengths, and 30 characters of four bytes.
pub fn largest_draft() -> Draft {
  var changes: List<Change> = [:rename("🌧".repeat(30)), :set_spare(5)]
  for i, column in [0, 2, 4, 6, 8] {
    changes.push(:add_house(Peg(column, 9)))
    if i < 4 { changes.push(:add_chimney(column + 1, 8, 10)) }
  }

  var gutters = List<Gutter>()
  for (column, slopes) in [(1, [Slope.left, Slope.right]), (7, [Slope.left, Slope.right])] {
    for slope in slopes { gutters.push(Gutter(column, 0, slope)) }
  }

  // The streams zigzag, so that no length is wasted.
  gutters.extend([Gutter(0, 2, :right), Gutter(1, 3, :left)])
  for column in [2, 4, 6, 8] {
    for row in [1, 3, 5] {
      gutters.extend([Gutter(column, row, :left), Gutter(column - 1, row + 1, :right)])
    }
  }

  var draft = drafted(changes, gutters)
  for name in house_names { draft = draft.changed(:order_what_arrives(name)) }
  draft
}

// Ember Lane without its solution, under a checksum that's right.
pub fn unsolvable_code() -> Text {
  packed = bytes.encode(Sketch { ..finished(ember_lane()).sketch, gutters: [] })
  codec.base64_url(packed) + crc.crc32(0, packed).hex(8)
}
