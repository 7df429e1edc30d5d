// A draft or a made town as plain data, for a save or a link. Nothing says that it keeps the rules.
import bytes { Bytes }
import json { Json }
import ./draft { Draft, Spare }
import ./grid { Gutter }
import ./zoning { Layout, layout_of }

pub data Sketch { title: Text, layout: Layout, gutters: List<Gutter>, spare: Spare }
pub Sketch is Bytes, Json

pub fn sketch_of(draft: Draft) -> Sketch {
  Sketch {
    title: draft.name,
    layout: layout_of(draft.plan.town),
    gutters: draft.plan.gutters,
    spare: draft.spare,
  }
}

pub fn Sketch.draft(self) -> Draft { Draft.from(@title, @layout, @spare).with_gutters(@gutters) }

// Puts the lists in one order, so that a town is the same whichever part of it was built first.
pub fn Sketch.tidied(self) -> Sketch {
  claim result.title == @title and result.spare == @spare and result.layout.clouds == @layout.clouds
  claim is_permutation(result.layout.houses, @layout.houses)
  claim is_permutation(result.layout.chimneys, @layout.chimneys)
  claim is_permutation(result.gutters, @gutters)

  var tidy = self
  tidy.layout.houses.sort_by(house => house.name[..])
  tidy.layout.chimneys.sort_by(chimney => (chimney.column, chimney.top))
  tidy.gutters.sort_by(gutter => (gutter.from.row, gutter.from.column, gutter.slope.sideways))
  tidy
}
