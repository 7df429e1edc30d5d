import test_tabs { BrowserTab, css, open_tab }
import ../playing {
  click_at, draw, first_score, let_it_rain, solve_first_town, store_gutters, supply,
}
import ../saves/older/store { open_older_save }
import ../tour { tour }

with test_tabs

test "the map keeps the best score, and only from gutters that were rained on" {
  tab = open_tab("/")
  solve_first_town(tab)
  expect first_score(tab) == "Still gray"
  draw(tab, [(0, 1), (0, 2)])
  let_it_rain(tab)
  expect first_score(tab) == "Solved in 3, par 2"
  click_at(tab, 0.0, 1.5)
  expect first_score(tab) == "★ Solved in 2"
  draw(tab, [(0, 1), (0, 4)])
  tab.reload()
  expect first_score(tab) == "★ Solved in 2"
  tab.click("Towns")
  expect tab.count(css(".tile .wall:not([fill='#b0b2b6ff'])")) == 3
}

test "each town keeps its own gutters" {
  tab = open_tab("/")
  draw(tab, [(0, 1), (0, 4)])
  tab.click("Towns")
  tab.click(css(".tile", showing: "5. Kiln Hill"))
  expect tab.texts(css("h2")) == ["Kiln Hill"] and supply(tab) == "0 of 8 lengths used"
  tab.click("Towns")
  tab.click(css(".tile", showing: "1. First Drops"))
  expect supply(tab) == "3 of 22 lengths used"
}

test "choosing the town that you're in keeps its Undo" {
  tab = open_tab("/")
  draw(tab, [(0, 1), (0, 2)])
  tab.click("Towns")
  tab.click(css(".tile", showing: "1. First Drops"))
  expect tab.is_enabled("Undo")
}

test "a double click on a town doesn't take down the gutter behind its tile" {
  tab = open_tab("/")
  tab.resize(1280, 800)
  draw(tab, [(3, 3), (2, 4)])
  tab.click("Towns")
  tab.double_click(css(".tile", showing: "1. First Drops"))
  tab.reload()
  expect supply(tab) == "1 of 22 lengths used"
}

test "a double click on any town reaches neither the board nor Clear" {
  set_time_limit(120s)
  tab = open_tab("/")
  tab.resize(each(1280, 900, 500), 900)
  for i, puzzle in tour {
    tile = css(".tile", showing: "{i + 1}. {puzzle.name}")
    store_gutters(tab, i + 1, puzzle.solution)
    clear = tab.bounding_box("Clear")
    tab.click("Towns")

    // This is the part of the tile that's nearest to Clear.
    place = tab.bounding_box(tile)
    x = (clear.x + clear.width / 2.0 - place.x).clamp(10.0, place.width - 10.0)
    y = (clear.y + clear.height / 2.0 - place.y).clamp(10.0, place.height - 10.0)
    tab.point_at(tile, x, y)
    tab.double_click(tile)
    expect tab.texts(css("h2")) == [puzzle.name] and supply(tab).starts_with("{puzzle.par()} of ")
    expect not tab.is_visible("To hang a gutter, drag downhill from a peg.")
  }
}

// An older save can give a town a score, with no gutters that win it.
fn open_map_of_older_save(solved: Int, current: Int) -> BrowserTab {
  visits = List.filled_by(solved, i => "[{i + 1},\{\"best\":9}]").join(",")
  tab = open_older_save("\{\"last_town\":{current},\"visits\":[{visits}]}")
  tab.click("Towns")
  tab
}

// Each tile has to invent its town, so their number is how long the map takes to open.
test "after a hundred towns, the map opens with just a few around the player" {
  set_time_limit(120s)
  tab = open_map_of_older_save(100, 90)
  expect tab.count(css(".tile")) <= 20
  expect tab.has_text(css(".tile[aria-current=true]"), "90. ")
}

test "the map draws at most twenty towns at once, and leads to each of the rest" {
  set_time_limit(120s)
  known = each(13, 20, 21, 41)
  tab = open_map_of_older_save(known - 1, known)
  var seen = List<Int>()
  loop {
    shown = tab.texts(css(".tile strong")).filter_map(title => title.cut('.').0.to_int())
    expect 1 <= shown.size <= 20
    seen = shown + seen
    if shown[0] == 1 { break }
    tab.click("Earlier towns")
  }

  expect seen == List.filled_by(known, i => i + 1)
  expect tab.is_visible("Later towns") == (known > 20)
  if known > 20 {
    expect tab.is_disabled("Earlier towns")
    tab.click("Later towns")
    expect tab.texts(css(".tile strong"))[0].starts_with("21. ")
    expect tab.is_disabled("Later towns") == (known <= 40)
  }
}
