import ./drafting { code_with_waste, ember_lane, finished, largest_draft, random_draft }

// Links are out in the world. If this fails, mend the code and not the link.
test "a link that has been shared goes on giving its town" {
  expect town_in(
    "hE8VbC1POj62oQK4FQHUgt8ndVkBAMAGVUpFbWJlciBMYW5lAoPLLHVKS6WD9mE2dyjABAcBoQOyCt8wu2OC3yd1WQIFRkJha2VyeYKxe3axg_ZhNncowAAAAQhg838c808f"
  ) == finished(ember_lane())
}

test "a link from when wasted lengths counted goes on giving its town, at the par that it had" {
  made = town_in(code_with_waste) else panic("the link is refused")
  expect made.puzzle.par() == 13 and made.puzzle.town.gutter_limit == 15
  expect code_of(made) == code_with_waste
}

test "a code gives back its town, and different towns have different codes" {
  set_time_limit(120s)
  drafts = List.filled_by(100, seed => random_draft(seed)) + [largest_draft()]
  towns = drafts.filter_map(draft => made_town.finish(draft))
  for made in towns { expect town_in(code_of(made)) == made }
  expect Set.of(towns.map(made => code_of(made))).size == towns.size
  largest = finished(largest_draft())
  expect largest.puzzle.par() == 30 and code_of(largest).size < 2000
}

test "a code that's cut short, added to or changed at any place is refused" {
  code = code_of(finished(ember_lane()))
  for at in 0..code.size {
    expect town_in(code[..at]) is none and town_in(code[at + 1..]) is none
    for letter in ["A", "E", "0", "_", "é", ""] {
      changed = "{code[..at]}{letter}{code[at + 1..]}"
      expect changed == code or town_in(changed) is none
    }
  }

  expect town_in("{code}0") is none
}

test "a well-formed code is refused if its gutters don't solve its town" {
  expect town_in(drafting.unsolvable_code()) is none
}

test "no text is taken for a town by chance, or makes the reader panic" (
  text: Text,
  packed: List<u8>,
) {
  expect town_in(text) is none
  expect town_in(codec.base64_url(packed) + crc.crc32(0, packed).hex(8)) is none
}
