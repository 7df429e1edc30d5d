import json
import ../../drafting { ember_lane, finished }
import ../../town_code { code_of }
import ../../tour { tour }

const red = Gutter(1, 0, :right)
const blue = Gutter(7, 0, :left)

fn visit_to(town: TownNumber) -> Visit {
  puzzle = tour[town - 1]
  Visit { gutters: puzzle.solution, best: puzzle.par(), best_gutters: puzzle.solution }
}

fn save_of(parts: [Text]) -> Text { "\{\"last_town\":3,\"visits\":[{parts.join(",")}]}" }

fn sound_parts() -> List<Text> { [1, 2, 3].map(town => json.encode((town, visit_to(town)))) }

test "a sound save has nothing that salvage leaves out, however it's spaced" (progress: Progress) {
  text = json.encode(progress)
  expect read_whole<Progress>(text) == progress
  expect salvage_progress(text) == progress and salvage_progress(json.pretty(text)) == progress
}

test "damage at any place in a town's part changes no other town, nor the last town" {
  set_time_limit(120s)
  hurt = each(0..3)
  part = sound_parts()[hurt]
  for from in 0..part.size {
    for scrap in ["", "x", "é", `"`, "\{", "}", "[", "]", ",", "0", "}]", "[9,\{", `"best":1,`] {
      for width in [0, 1, 25, part.size] {
        var parts = sound_parts()
        parts[hurt] = "{part[..from]}{scrap}{part[min(from + width, part.size)..]}"
        kept = salvage_progress(save_of(parts))
        expect kept.last_town == 3
        for town in 1..=3 {
          expect town == hurt + 1 or kept.visits.get(town) == visit_to(town)
        }
      }
    }
  }
}

test "whatever takes the place of a gutter, only that gutter is lost" {
  junk = each(
    `{"from":{"column":0,"row":0},"slope":"left"}`,
    `{"from":{"column":9,"row":0},"slope":"down"}`,
    `{"from":{"column":1,"row":0},"slope":"up"}`,
    `{"from":{"column":1,"row":0,"slope":"down"}`,
    `{"from":"column":1,"row":0},"slope":"down"}`,
    `{"from":{"column":1,"row":0},"slope":"down}`,
    "7",
    "null",
    "[]",
    "]",
    "",
  )
  var gutters: List<Text> = [json.encode(red), json.encode(blue)]
  gutters.insert(each(0..=2), junk)
  text = save_of(["[1,\{\"gutters\":[{gutters.join(",")}],\"best\":2}]"])
  expect read_whole<Progress>(text) is none
  expect salvage_progress(text).visits.values() == [Visit { gutters: [red, blue], best: 2 }]
}

test "a score or a last town that can't be read is all that's lost" {
  junk = each("-1", "2.5", `"2"`, "2x", "[2]", "", "99999999999999999999")
  gutters = "\"gutters\":{json.encode([red])}"
  expect salvage_progress(save_of(["[1,\{\"best\":{junk},{gutters}}]"])).visits.get(1)
    == Visit { gutters: [red] }
  sound = save_of(sound_parts())
  expect salvage_progress(sound.replace(`"last_town":3`, "\"last_town\":{junk}"))
    == Progress { ..salvage_progress(sound), last_town: 1 }
}

test "a win that has lost a gutter is only kept if it still solves the town" {
  spare = Gutter(6, 1, :down)
  lost = each(red, blue, spare)
  part = json.encode((1, Visit { best: 3, best_gutters: [red, blue, spare] }))
  expect salvage_progress(save_of([part.replace(json.encode(lost), "null")])).visits.get(1)
    == Visit { best: 3, best_gutters: if lost == spare { [red, blue] } else { [] } }
}

test "a damaged name is noticed, and doesn't take the towns with it" {
  sound = save_of(sound_parts())
  text = sound.replace("visits", "visitz")
  expect read_whole<Progress>(text) is none
    and salvage_progress(text) == read_whole<Progress>(sound)
}

test "a town whose number turns into another's takes nothing from that town" {
  var parts = sound_parts()
  parts.insert(
    each(0..=3),
    json.encode((2, Visit { gutters: [red], best: 9, best_gutters: [red] })),
  )
  visit = salvage_progress(save_of(parts)).visits.get(2) else Visit {}
  expect visit.best == 5 and tour[1].solution.all(gutter => visit.gutters.has(gutter))
  expect visit.best_gutters == tour[1].solution
}

test "a save that's cut off anywhere keeps the towns before that, and invents no score" {
  parts = [12, 1].map(town => json.encode((town, visit_to(town))))
  whole = save_of(parts)
  for size in 0..whole.size {
    kept = salvage_progress(whole[..size])
    if whole[..size].contains(parts[0]) {
      expect kept.last_town == 3 and kept.visits.get(12) == visit_to(12)
    }

    for town, visit in kept.visits {
      expect visit.best is none or visit.best == visit_to(town).best
    }
  }
}

expect salvage_progress(`{"last_town":3,"vis`) == Progress {}
expect salvage_progress(`{"last_town":3,"visits":7}`) == Progress { last_town: 3 }

test "no text makes salvage panic" (pieces: List<(Text, Bool)>) {
  _ = salvage_progress(
    pieces.map(((text, is_town)) => if is_town { "[1,\{{text}" } else { text }).join("")
  )
}

// The middle town has no score, so it would show if it took its neighbor's.
fn sound_shelf() -> Shelf {
  var shelf = Shelf {}
  for i, name in ["Ember Lane", `[2,{"best":1}] <b>é`, `"last":}}`] {
    code = code_of(finished(ember_lane(name)))
    shelf.last = :made(code)
    won = Visit { gutters: [red, Gutter(i, 8, :down)], best: 1, best_gutters: [red] }
    shelf.visits[code] = if i == 1 { Visit { gutters: [blue] } } else { won }
  }

  shelf
}

test "made towns lose nothing by being salvaged, however the save is spaced" {
  shelf = Shelf { ..sound_shelf(), last: each(sound_shelf().last, :numbered, :workshop) }
  text = json.encode(shelf)
  expect salvage_shelf(text) == shelf and salvage_shelf(json.pretty(text)) == shelf
}

test "damage at any place in a made town's part changes no other, and adds none" {
  set_time_limit(120s)
  shelf = sound_shelf()
  (text, codes) = (json.encode(shelf), shelf.visits.keys())
  hurt = codes[each(0..3)]
  part = "\"{hurt}\":{json.encode(shelf.visits.get(hurt))}"
  expect text.contains(part)
  for from in 0..part.size {
    for scrap in ["", "x", "é", `"`, "\{", "}", "]", `"best":1,`] {
      width = [0, 1, 25, 160, part.size][(from + scrap.size) % 5]
      damaged = "{part[..from]}{scrap}{part[min(from + width, part.size)..]}"
      kept = salvage_shelf(text.replace(part, damaged))
      expect kept.visits.all((code, _) => codes.has(code))
      expect kept.last == shelf.last or shelf.last == :made(hurt)
      for code in codes {
        expect code == hurt or kept.visits.get(code) == shelf.visits.get(code)
      }
    }
  }
}

test "a made town's bad gutter or score is all that it loses" {
  var shelf = sound_shelf()
  text = json.encode(shelf)
    .replace(json.encode(Gutter(0, 8, :down)), "\{oops")
    .replace(`"best":1`, `"best":-1`)
  for i, code in shelf.visits.keys() {
    edit visit = shelf.visits.get_or_insert(code, Visit {})
    visit.best = none
    if i == 0 { visit.gutters = [red] }
  }

  expect salvage_shelf(text) == shelf
}

test "no text makes the made towns' salvage panic" (pieces: List<Text>) {
  _ = salvage_shelf(pieces.join(code_of(finished(ember_lane()))))
}
