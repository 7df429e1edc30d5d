// Steps and questions that the page's tests share. A peg is written as (column, row).
import json
import test_tabs { BrowserTab, css, open_blank_tab, open_tab, role, wait }
import ./draft { Draft }
import ./drafting { ember_lane, finished }
import ./grid { Gutter }
import ./sketch { sketch_of }
import ./town_code { code_of }

pub const board = css("#board")

// The tests spell out each sentence for themselves, apart from the page's wording.
pub const partly_read = "Part of your saved game couldn't be read, but the rest has been kept."

// Where a place on the grid is in the picture, worked out without the page's own geometry.
pub fn pixel(column: F64, row: F64) -> (F64, F64) { (60.0 + 80.0 * column, 100.0 + 54.0 * row) }

pub fn point(tab: BrowserTab, column: F64, row: F64) {
  (x, y) = pixel(column, row)
  tab.point_at(board, x, y)
}

// Drags through the pegs, and keeps the button down.
pub fn drag_through(tab: BrowserTab, pegs: [(Int, Int)]) {
  for i, (column, row) in pegs {
    point(tab, F64(column), F64(row))
    if i == 0 { tab.pointer_down() }
  }
}

pub fn draw(tab: BrowserTab, pegs: [(Int, Int)]) {
  drag_through(tab, pegs)
  tab.pointer_up()
}

pub fn click_at(tab: BrowserTab, column: F64, row: F64) {
  point(tab, column, row)
  tab.pointer_down()
  tab.pointer_up()
}

pub fn open_touch_screen(width: Int = 1280, height: Int = 800, browser: Str = "tab") -> BrowserTab {
  tab = open_blank_tab(browser: browser)
  tab.add_touch_screen()
  tab.resize(width, height)
  tab.visit("/")
  tab
}

// A finger lands on the grid, slides to each offset in turn, and lifts. They're in screen pixels.
pub fn slide(tab: BrowserTab, column: F64, row: F64, offsets: [(F64, F64)]) {
  (x, y) = pixel(column, row)
  scale = 760.0 / tab.bounding_box(board).width
  tab.finger_down(board, x, y)
  for (right, down) in offsets { tab.finger_move(board, x + right * scale, y + down * scale) }
  tab.finger_up()
}

pub fn tap_at(tab: BrowserTab, column: F64, row: F64) { slide(tab, column, row, []) }

pub fn supply(tab: BrowserTab) -> Text { tab.texts(css(".supply strong")).join("") }

pub fn gutter_path(tab: BrowserTab) -> Text { tab.attribute(css(".trough"), "d") else "" }

pub fn let_it_rain(tab: BrowserTab) {
  tab.click("Start the rain")
  wait(2s)
}

pub fn wall_color(tab: BrowserTab, house: Str) -> Text {
  tab.attribute(css(".house[data-name='{house}'] .paint"), "fill") else ""
}

// The key that holds the gutters that hang in a town, by its number or its code.
pub fn gutters_key(town: Str) -> Text { "entry/gutters/{town}" }

// These two save what another tab would.
pub fn store_last_town(tab: BrowserTab, number: Int) {
  tab.store(:local, "progress", "\{\"last_town\":{number}}")
}

pub fn store_gutters(tab: BrowserTab, town: Int, gutters: List<Gutter>) {
  tab.store(:local, gutters_key("{town}"), json.encode(gutters))
}

pub fn open_town(number: Int, gutters: List<Gutter> = []) -> BrowserTab {
  tab = open_blank_tab()
  store_last_town(tab, number)
  if not gutters.is_empty() { store_gutters(tab, number, gutters) }
  tab.visit("/")
  tab
}

pub fn travel(tab: BrowserTab, town: Str) {
  tab.click("Towns")
  tab.click(css(".tile", showing: town))
}

pub fn first_score(tab: BrowserTab) -> Text {
  tab.click("Towns")
  scores = tab.texts(css(".tile small"))
  tab.click("Close")
  scores[0]
}

pub fn solve_first_town(tab: BrowserTab) {
  draw(tab, [(1, 0), (2, 1)])
  draw(tab, [(7, 0), (6, 1)])
}

// Town 1 takes two lengths at par.
pub fn win_in_three(tab: BrowserTab) {
  solve_first_town(tab)
  draw(tab, [(6, 1), (6, 2)])
  let_it_rain(tab)
}

pub const three_lengths = "M140 100L220 154M620 100L540 154M540 154L540 208"

pub fn heading(tab: BrowserTab) -> Text { tab.texts(css("main > header h2")).join("") }

// The path and the fragment of the link that finishing the draft would give.
pub fn link_for(draft: Draft) -> Text { "/#town={code_of(finished(draft))}" }

pub fn open_links(names: [Str]) -> BrowserTab {
  tab = open_tab("/")
  for name in names { tab.visit(link_for(ember_lane(name))) }
  tab
}

// Everything that the browser has saved.
pub fn saves(tab: BrowserTab) -> List<(Text, Text?)> {
  tab.stored_keys(:local).map(key => (key, tab.stored(:local, key)))
}

// The name and the score on each made town's tile.
pub fn made_towns(tab: BrowserTab) -> List<Text> {
  tab.click("Towns")
  (names, scores) = (tab.texts(css(".made .tile strong")), tab.texts(css(".made .tile small")))
  tab.click("Close")
  List.filled_by(names.size, i => "{names[i]}: {scores[i]}")
}

// Clicks a button of one of the map's made towns, which are counted from 1.
pub fn click_made_town(tab: BrowserTab, position: Int, button: Str = ".tile") {
  tab.click(css(".made-town:nth-child({position}) {button}"))
}

// The position tells apart towns that have the same name.
pub fn remove_town(tab: BrowserTab, name: Str, position: Int? = none) {
  tab.click("Towns")
  if position is some(nth) {
    click_made_town(tab, nth, "[aria-label='Remove {name}']")
  } else {
    tab.click("Remove {name}")
  }

  tab.click(role(:button, "Remove"))
  tab.click("Close")
}

// The path and the fragment of the link that was copied last.
pub fn copied_link(tab: BrowserTab) -> Text {
  link = tab.copied() else ""
  expect link.starts_with("http")
  "/#{link.cut('#').1 else ""}"
}

pub fn open_workshop(tab: BrowserTab) {
  tab.click("Towns")
  tab.click("Make a town")
}

pub fn open_draft(draft: Draft) -> BrowserTab {
  tab = open_blank_tab()
  tab.store(:local, "draft", json.encode(sketch_of(draft)))
  tab.store(:local, "entry/last_choice", `"workshop"`)
  tab.visit("/")
  tab
}

pub fn name_town(tab: BrowserTab, name: Str) {
  tab.type("Town's name", name)
  tab.press("enter")
}

pub fn wants(tab: BrowserTab) -> Text { tab.texts(css(".wants")).join("; ") }

pub fn readiness(tab: BrowserTab) -> Text { tab.texts(css("#readiness")).join("") }
