import ../drafting { largest_draft }

test "a draft loses nothing by being salvaged, whatever its title" (seed: u16, title: Text) {
  gutter = json.encode(Gutter(7, 0, :left))
  for name in [title, `{"spare":0} ","clouds":`, `,a\`, `"title":`, gutter] {
    sketch = Sketch { ..sketch_of(drafting.random_draft(seed)), title: name }
    text = json.encode(sketch)
    expect salvage_sketch(text) == sketch and salvage_sketch(json.pretty(text)) == sketch
  }
}

// Each piece of a draft, as text.
fn pieces_of(draft: Draft) -> List<Text> {
  town = draft.plan.town
  ["title {draft.name}", json.encode(town.clouds), "spare {draft.spare}"]
    + town.houses.map(house => json.encode(house))
    + town.chimneys.map(chimney => json.encode(chimney))
    + draft.plan.gutters.map(gutter => json.encode(gutter))
}

test "one wrong character anywhere in a draft costs at most one piece of it" {
  set_time_limit(120s)
  draft = largest_draft().changed(:rename("Ember Lane")).changed(:move_cloud(:red, 0))
  (text, pieces) = (json.encode(sketch_of(draft)), pieces_of(draft))
  for at in 0..text.size {
    scrap = ["", "x", `"`, "\{", "}"][at % 5]
    kept = pieces_of(salvage_sketch("{text[..at]}{scrap}{text[at + 1..]}").draft())
    expect pieces.count(piece => not kept.has(piece)) <= 1
  }
}

test "no text makes a draft's salvage panic" (text: Text) {
  _ = salvage_sketch("\"title\":{text}\"clouds\":{text}").draft()
}
