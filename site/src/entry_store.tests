import test_tabs { BrowserTab, css, open_tab, role }
import ./drafting { ember_lane, finished, unsolvable_code }
import ./playing { board, heading, link_for, made_towns, supply }
import ./town_code { code_of }

with test_tabs

const partly_read = "Part of your saved game couldn't be read, but the rest has been kept."
const not_saved = "Your changes couldn't be saved on this device."

fn open_links(names: [Str]) -> BrowserTab {
  tab = open_tab("/")
  for name in names { tab.visit(link_for(ember_lane(name))) }
  tab
}

test "made towns are listed in the order that they were added" {
  set_time_limit(120s)
  tab = open_links(["Elm", "Dogwood", "Cedar"])
  tab.click("Towns")
  for name in ["Elm", "Dogwood"] {
    tab.click("Remove {name}")
    tab.click(role(:button, "Remove"))
  }

  tab.click("Close")
  for name in ["Birch", "Ash", "Cedar"] { tab.visit(link_for(ember_lane(name))) }
  tab.reload()
  expect made_towns(tab) == ["Cedar: Still gray", "Birch: Still gray", "Ash: Still gray"]
}

test "a damaged listing or choice costs no town, and the player is told once" {
  set_time_limit(120s)
  tab = open_links(["Ash", "Birch"])
  (key, damaged, opened) = each(
    ("entry/last_choice", `{"made":"hE8`, "First Drops"),
    ("entry/listing/{code_of(finished(ember_lane("Ash")))}", "x1", "Birch"),
    ("entry/listing/{unsolvable_code()}", "3", "Birch"),
  )
  tab.store(:local, key, damaged, is_heard: false)
  for is_first_opening in [true, false] {
    tab.reload()
    expect tab.is_visible(partly_read) == is_first_opening and heading(tab) == opened
    expect tab.stored(:local, "{key}.unread") == damaged
    expect made_towns(tab) == ["Ash: Still gray", "Birch: Still gray"]
  }
}

test "a failed save is reported once, and made good by the next that there's room for" {
  set_time_limit(120s)
  tab = open_tab("/")
  tab.set_storage_full(true)
  tab.visit(link_for(ember_lane()))
  tab.press_in(board, "s")
  expect tab.is_visible(not_saved) and tab.count(css(".toast")) == 1
  tab.set_storage_full(false)
  playing.travel(tab, "1. First Drops")
  playing.travel(tab, "Ember Lane")
  tab.press_in(board, "s")
  expect not tab.is_visible(not_saved)
  tab.reload()
  expect heading(tab) == "Ember Lane" and supply(tab) == "2 of 3 lengths used"
}
