import codec
import sha256

expect known_towns([1], []) == List.filled_by(13, i => i + 1)
expect known_towns([20, 13, 3], [13, 3])[11..] == [12, 13, 14, 20]

test "whatever numbers are saved, the map has each of those towns" (towns: List<TownNumber>) {
  known = known_towns(towns, towns)
  expect towns.all(town => known.has(town))
}

// All that a player's saved gutters and score depend on. The advice and the hints may change.
fn survey(number: TownNumber) -> Text {
  puzzle = puzzle_at(number)
  (town, clouds) = (puzzle.town, puzzle.town.clouds)
  var text = "{puzzle.name}, par {puzzle.par()} of {town.gutter_limit}"
  text += "\nclouds {clouds.red} {clouds.yellow} {clouds.blue}"
  for house in town.houses {
    recipe = house.order.recipe
    text += "\n{house.name} at {house.roof.column},{house.roof.row} "
    text += "wants {house.order.minimum} of {recipe.red}:{recipe.yellow}:{recipe.blue}"
  }

  for chimney in town.chimneys {
    text += "\nchimney at {chimney.column},{chimney.top} to {chimney.foot}"
  }

  text
}

fn fingerprint(first: TownNumber, last: TownNumber) -> Text {
  surveys = List.filled_by(last - first + 1, i => survey(first + i))
  codec.hex(sha256.sha256(surveys.join("\n\n"))[..6])
}

// Saves are kept by a town's number. If one of these fails, a town has changed under its players,
// so mend the code and not the fingerprint. To see which, run
// stet eval site/src/atlas.stet --since HEAD 'survey(each(1..113))'
test "the first thousand towns, and some very far ones, stay as they are" {
  set_time_limit(120s)
  expect fingerprint(1, 12) == "046b731784a2"
  expect fingerprint(13, 112) == "db7521f2fd74"
  expect fingerprint(113, 500) == "4903e55eb63d"
  expect fingerprint(501, 1000) == "5618755c8bbc"
  expect fingerprint(1_000_000_000_000, 1_000_000_000_019) == "b9720245ba13"
}

test "town 26, whose par is near the least, stays as it is" {
  expect survey(26) == """
    Pebble Brow, par 9 of 11
    clouds 2 6 4
    Pottery at 1,9 wants 2 of 1:0:1
    School at 4,9 wants 8 of 1:0:3
    Forge at 6,8 wants 6 of 0:1:0
    chimney at 3,4 to 6
    chimney at 5,4 to 6
    """
}
