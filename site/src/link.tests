import test_tabs { css, open_blank_tab, open_tab }
import ./drafting { ember_lane }
import ./playing {
  draw, gutter_path, heading, let_it_rain, link_for, made_towns, remove_town, saves, supply, travel,
}
import ./racing { Write, deliver, tab_beside, writes_of }

with test_tabs

const refusal = "This link can't be read as a town, so ask for it again."

test "a link opens its town, where Hint leads to the maker's solution and any win at par is a star" {
  set_time_limit(120s)
  tab = open_tab(link_for(ember_lane()))
  expect heading(tab) == "Ember Lane" and supply(tab) == "0 of 3 lengths used"
  expect tab.is_visible("★ Par 1")
    and tab.texts(css(".wants")) == ["Wants pure red, at least 8 buckets"]
  expect tab.count(css(".house[transform='translate(220 370)']")) == 1
  expect tab.count(css(".finger")) == 0 and tab.address() == "/"
  tab.click("Hint")
  expect tab.attribute(css(".hint"), "d") == "M140 100L220 154"
  draw(tab, [(1, 3), (2, 4)])
  let_it_rain(tab)
  expect tab.texts(css(".victory p")) == ["★ 1 length, right on par."]
    and not tab.is_visible("Next town")
  tab.click("Clear")
  tab.reload()
  tab.click("My best")
  expect heading(tab) == "Ember Lane" and gutter_path(tab) == "M140 262L220 316"
  tab.click("Towns")
  numbers = tab.texts(css(".tile strong")).filter_map(title => title.cut('.').0.to_int())
  expect numbers == List.filled_by(13, i => i + 1)
}

test "a reload forgets the link, and one that's cut short is refused and changes nothing" {
  set_time_limit(120s)
  link = link_for(ember_lane())
  tab = open_tab(link)
  travel(tab, "3. Two Forks")
  tab.reload()
  expect heading(tab) == "Two Forks" and not tab.is_visible(refusal)
  before = saves(tab)
  cut = link[..each(link.size - 1, "/#town=".size, "/#to".size)]
  tab.visit(cut)
  for shown in [tab, open_tab(cut)] {
    expect shown.is_visible(refusal) and heading(shown) == "Two Forks" and saves(shown) == before
  }

  tab.visit(link)
  expect heading(tab) == "Ember Lane" and not tab.is_visible(refusal)
}

test "two tabs build on each other's gutters in a made town, and its link keeps them" {
  set_time_limit(120s)
  first = open_tab(link_for(ember_lane()))
  draw(first, [(0, 0), (0, 1)])
  second = open_tab(link_for(ember_lane()))
  third = open_tab(link_for(ember_lane(minimum: 4)))
  draw(second, [(8, 0), (8, 1)])
  draw(third, [(4, 0), (4, 1)])
  expect gutter_path(first) == "M60 100L60 154M700 100L700 154" and first.is_disabled("Undo")
  expect gutter_path(second) == gutter_path(first) and gutter_path(third) == "M380 100L380 154"
}

test "a link's town can be played when storage is full" {
  set_time_limit(120s)
  tab = open_blank_tab()
  if each(false, true) { tab.visit(link_for(ember_lane("Saved Before"))) }
  tab.set_storage_full(true)
  tab.visit(link_for(ember_lane()))
  draw(tab, [(1, 0), (2, 1)])
  let_it_rain(tab)
  expect heading(tab) == "Ember Lane" and tab.is_visible("The town is in color!")
}

test "five links that open at once each show their town, and a sixth keeps its star" {
  set_time_limit(120s)
  first = open_tab(link_for(ember_lane()))
  draw(first, [(1, 0), (2, 1)])
  let_it_rain(first)
  names = ["Ash", "Birch", "Cedar", "Dogwood", "Elm"]
  tabs = names.map(name => tab_beside(first, name))
  var writes = List<Write>()
  for i, tab in tabs {
    writes += writes_of(tab, () => tab.visit(link_for(ember_lane(names[i]))))
  }

  all_six = (names.map(name => "{name}: Still gray") + ["Ember Lane: ★ Solved in 1"]).sorted()
  for i, tab in tabs {
    deliver(tab, writes)
    expect heading(tab) == names[i] and supply(tab) == "0 of 3 lengths used"
    expect made_towns(tab).sorted() == all_six
    tab.reload()
    expect made_towns(tab).sorted() == all_six
  }

  travel(tabs[0], "Ember Lane")
  expect gutter_path(tabs[0]) == "M140 100L220 154"
}

test "a link that two tabs open at once is listed once, and stays removed" {
  set_time_limit(120s)
  tabs = [open_blank_tab(browser: "first"), open_blank_tab(browser: "second")]
  opening = tabs.flat_map(tab => writes_of(tab, () => tab.visit(link_for(ember_lane()))))
  for tab in tabs {
    deliver(tab, opening)
    expect heading(tab) == "Ember Lane" and made_towns(tab) == ["Ember Lane: Still gray"]
  }

  removal = writes_of(tabs[0], () => remove_town(tabs[0], "Ember Lane"))
  deliver(tabs[1], removal)
  for tab in tabs {
    expect heading(tab) == "First Drops"
    tab.reload()
    expect heading(tab) == "First Drops" and made_towns(tab) == []
  }
}
