import test_tabs
import ../drafting { ember_lane }
import ../grid { Peg }
import ../playing { gutter_path, open_draft, partly_read, wants }

with test_tabs

test "a damaged draft loses only the piece that's damaged, and the maker is told once" {
  set_time_limit(120s)
  tab = open_draft(ember_lane().changed(:add_house(Peg(6, 6))))

  // The second is still JSON, but puts the Dairy on top of the Bakery.
  junk = each(`"column":6,"ro`, `"column":2,"row":6}`)
  damaged = (tab.stored(:local, "draft") else "").replace(`"column":6,"row":6}`, junk)
  tab.store(:local, "draft", damaged, is_heard: false)
  for is_first_opening in [true, false] {
    tab.reload()
    expect tab.is_visible(partly_read) == is_first_opening
      and tab.stored(:local, "draft.unread") == damaged
    expect tab.value("Town's name") == "Ember Lane" and gutter_path(tab) == "M140 100L220 154"
    expect wants(tab) == "Wants pure red, at least 8 buckets"
  }
}
