// Steps for tabs that act at the same instant. Each tab of a real browser has its own copy of
// what's saved, and hears of the others' writes a little late. A test's tabs share one copy, so
// here each gets a browser to itself, and the test says when the writes arrive.
import json
import random
import test_tabs { BrowserTab, open_blank_tab, open_tab }
import ./drafting { ember_lane, finished }
import ./grid { Gutter }
import ./playing {
  board, click_at, draw, first_score, gutter_path, let_it_rain, link_for, made_towns, open_draft,
  open_workshop, remove_town, saves, solve_first_town, supply, travel,
}
import ./town_code { code_of }

with test_tabs

// A key and its new text, which is none if it was removed.
pub type Write = (Text, Text?)

// A blank tab that starts with what the other has saved.
pub fn tab_beside(other: BrowserTab, name: Str) -> BrowserTab {
  tab = open_blank_tab(browser: name)
  deliver(tab, saves(other))
  tab
}

pub fn writes_of(tab: BrowserTab, steps: fn()) -> List<Write> {
  before = saves(tab)
  steps()
  after = saves(tab)
  removed = before.filter(((key, _)) => not after.any(((kept, _)) => kept == key))
  after.filter(write => not before.has(write)) + removed.map(((key, _)) => (key, none))
}

// Of two writes to one key, the later stands.
pub fn deliver(tab: BrowserTab, writes: [Write]) {
  for key, text in Map.of(writes, write => write) { tab.store(:local, key, text) }
}

// Delivers the writes, and returns those that the tab makes on hearing of them.
pub fn replies_to(tab: BrowserTab, writes: [Write]) -> List<Write> {
  writes_of(tab, () => deliver(tab, writes)).filter(write => not writes.has(write))
}

// What a player may do. Ash is from an older page's save, Birch came by a link, and Cedar is new.
type Deed = win(Text) | remove(Text) | win_town_1

const deeds: List<Deed> = [
  :win("Ash"), :win("Birch"), :win("Cedar"), :remove("Ash"), :remove("Birch"), :win_town_1,
]

// Ash and Birch are each won in 2, and have those gutters hanging.
fn ash_and_birch() -> BrowserTab {
  gutters = json.encode([Gutter(1, 0, :right), Gutter(2, 1, :down)])
  visit = "\{\"gutters\":{gutters},\"best\":2,\"best_gutters\":{gutters}}"
  tab = open_blank_tab()
  tab.store(
    :local,
    "made_towns",
    "\{\"visits\":\{\"{code_of(finished(ember_lane("Ash")))}\":{visit}}}",
  )
  tab.visit(link_for(ember_lane("Birch")))
  draw(tab, [(1, 0), (2, 1), (2, 2)])
  let_it_rain(tab)
  tab
}

fn writes_of_deed(origin: BrowserTab, deed: Deed, name: Str) -> List<Write> {
  tab = tab_beside(origin, name)
  writes = writes_of(tab, () => match deed {
    :win(town) => {
      tab.visit(link_for(ember_lane(town)))
      if town == "Cedar" { draw(tab, [(1, 0), (2, 1)]) } else { click_at(tab, 2.0, 1.5) }
      let_it_rain(tab)
    }
    :remove(town) => {
      tab.visit("/")
      remove_town(tab, town)
    }
    :win_town_1 => {
      tab.visit("/")
      travel(tab, "1. First Drops")
      solve_first_town(tab)
      let_it_rain(tab)
    }
  })

  tab.close()
  writes
}

// Opens the page on what's saved once the writes have arrived, and checks that each deed stands,
// and that every other town is as it was.
fn expect_outcome(origin: BrowserTab, writes: [Write], done: [Deed]) {
  tab = tab_beside(origin, "witness")
  deliver(tab, writes)
  tab.visit("/")
  var listed = List<Text>()
  for town in ["Ash", "Birch", "Cedar"] {
    if done.has(:remove(town)) { continue }
    (score, lengths) = if done.has(:win(town)) {
      ("★ Solved in 1", 1)
    } else if town == "Cedar" {
      ("Still gray", 0)
    } else {
      ("Solved in 2, par 1", 2)
    }

    listed.push("{town}: {score}")
    travel(tab, town)
    expect supply(tab) == "{lengths} of 3 lengths used"
    expect tab.is_visible("My best") == (lengths > 0)
  }

  expect made_towns(tab) == listed
  expect first_score(tab) == if done.has(:win_town_1) { "★ Solved in 2" } else { "Still gray" }
  for key in tab.stored_keys(:local) { tab.store(:local, key, none, is_heard: false) }
  tab.close()
}

test "whatever a player does as links open, and whichever is saved last, nothing is lost" {
  set_time_limit(120s)
  origin = ash_and_birch()
  deed = deeds[each(0..deeds.size)]
  played = writes_of_deed(origin, deed, "player")
  opened = ["Ash", "Birch", "Cedar"].flat_map(town => {
    tab = tab_beside(origin, town)
    writes_of(tab, () => tab.visit(link_for(ember_lane(town))))
  })

  expect_outcome(origin, played + opened, [deed])
  expect_outcome(origin, opened + played, [deed])
}

test "what's done at the same instant in different towns all stands" {
  set_time_limit(120s)
  origin = ash_and_birch()
  done: List<Deed> = each(
    [:win("Ash"), :win("Birch"), :win("Cedar"), :win_town_1],
    [:remove("Ash"), :remove("Birch"), :win("Cedar")],
  )
  writes = List.filled_by(done.size, i => writes_of_deed(origin, done[i], "player {i}"))
  for order in [writes, writes.reversed()] {
    expect_outcome(origin, order.flat_map(batch => batch), done)
  }
}

fn go_to(tab: BrowserTab, place: Str) {
  if place == "Workshop" { open_workshop(tab) } else { travel(tab, place) }
}

fn gutters_and_history(tab: BrowserTab) -> (Text, Bool, Bool) {
  (gutter_path(tab), tab.is_enabled("Undo"), tab.is_enabled("Redo"))
}

test "wherever a tab is left raining, and however late it is, the player's tab is as if alone" {
  set_time_limit(120s)
  (seed, played, watched) = each(
    (1, "1. First Drops", "1. First Drops"),
    (2, "2. Marmalade Row", "1. First Drops"),
    (3, "Ash", "Ash"),
    (4, "Birch", "Birch"),
    (5, "Birch", "Ash"),
    (6, "Workshop", "Workshop"),
  )

  // Each town that's watched is solved, with lengths to spare, and its win hasn't been seen yet.
  player = open_draft(ember_lane())
  for town in ["Ash", "Birch"] {
    player.visit(link_for(ember_lane(town)))
    draw(player, [(1, 0), (2, 1)])
  }

  travel(player, "1. First Drops")
  solve_first_town(player)
  alone = tab_beside(player, "alone")
  alone.visit("/")
  for tab in [player, alone] {
    go_to(tab, played)
    for _ in 0..4 { tab.press_in(board, "s") }
  }

  idle = tab_beside(player, "idle")
  idle.visit("/")
  go_to(idle, watched)
  var rng = random.new(seed), to_idle = Deque<List<Write>>()
  var to_player = writes_of(idle, () => let_it_rain(idle))
  for step in 0..12 {
    key = if step < 2 { "ctrl+z" } else { ["s", "up", "ctrl+z", "ctrl+shift+z"][rng.below(4)] }
    to_idle.push_back(writes_of(player, () => player.press_in(board, key)))
    alone.press_in(board, key)
    if rng.below(2) == 0 { deliver(player, replace(edit to_player, [])) }
    while rng.below(2) == 0 and to_idle.pop_front() is some(writes) {
      to_player += replies_to(idle, writes)
    }

    expect gutters_and_history(player) == gutters_and_history(alone)
  }

  while to_idle.pop_front() is some(writes) { to_player += replies_to(idle, writes) }
  deliver(player, to_player)
  expect gutters_and_history(player) == gutters_and_history(alone)
  expect played != watched or gutter_path(idle) == gutter_path(alone)
}

test "a slow tab's longer win never replaces a shorter one" {
  set_time_limit(120s)
  player = open_tab("/")
  solve_first_town(player)
  draw(player, [(0, 0), (0, 1)])
  slow = tab_beside(player, "slow")
  slow.visit("/")
  late = writes_of(slow, () => let_it_rain(slow))
  player.click("Undo")
  let_it_rain(player)
  deliver(player, late)
  player.click("Clear")
  player.click("My best")
  expect supply(player) == "2 of 22 lengths used" and first_score(player) == "★ Solved in 2"
}
