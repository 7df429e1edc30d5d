import test_tabs { css }
import ../grid { Gutter }
import ../playing { let_it_rain, open_town }

with test_tabs

expect Set.of(Pigment.all.map(pigment => shape_of(pigment).path)).size == 3

test "each pigment has its own shape on every cloud, sign and label, and in the help" {
  set_time_limit(120s)

  // Red and yellow meet at (4, 1), and blue joins them at (4, 3).
  blue_aside = [Gutter(7, 0, :left), Gutter(6, 1, :left), Gutter(5, 2, :left)]
  tab = open_town(12, gutters: [Gutter(3, 0, :right), Gutter(5, 0, :left)] + blue_aside)
  let_it_rain(tab)
  playing.point(tab, 4.0, 3.0)
  for (pigment, shape, signs, labels) in [
    ("red", Shape.triangle, 3, 2),
    ("yellow", Shape.circle, 3, 2),
    ("blue", Shape.square, 2, 1),
  ] {
    drawn = ".shape[data-pigment={pigment}][d='{shape.path}']"
    expect tab.count(css(".cloud.{pigment} {drawn}")) == 1
    expect tab.count(css(".sign .{pigment} {drawn}, .sign.{pigment} {drawn}")) == signs
    expect tab.count(css(".gauge {drawn}")) == labels
    expect tab.count(css("#enlarged .{pigment} {drawn}")) == 1
  }

  tab.click("How to play")
  for pigment in Pigment.all {
    entry = css(".legend li:has([d='{shape_of(pigment).path}'])")
    expect tab.texts(entry) == ["A {shape_of(pigment).name} is {pigment.name}."]
  }
}
