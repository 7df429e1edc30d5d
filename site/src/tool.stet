// What a click or a drag on the hillside does in the workshop.
import ./draft { Change }
import ./grid { Peg }
import ./mix { Pigment }
import ./town { Chimney, House, Town }

pub table Tool | label: Str | takes_two_pegs: Bool {
  gutters      | "Gutters"  | false
  house        | "House"    | false
  chimney      | "Chimney"  | true
  move         | "Move"     | true
  remove       | "Remove"   | false
}

pub type Thing = cloud(Pigment) | house(House) | chimney(Chimney)

// A house can be taken by its roof, its wall or its sign, and a cloud by the peg below it.
pub fn thing_at(town: Town, peg: Peg) -> Thing? {
  if town.houses.first_where(house => house.plot().has(peg)) is some(house) { return :house(house) }
  if town.chimneys.first_where(chimney => chimney.plot().has(peg)) is some(chimney) {
    return :chimney(chimney)
  }

  :cloud(try Pigment.all.first_where(pigment => town.clouds.peg(pigment) == peg))
}

// A tool that takes one peg has the same for both. Returns none if there's nothing to work on.
pub fn Tool.change(self, town: Town, from: Peg, to: Peg) -> Change? {
  drop = to.row - from.row
  match self {
    :gutters => none
    :house => :add_house(to)
    :chimney => :add_chimney(from.column, min(from.row, to.row), max(from.row, to.row))
    :move => match try thing_at(town, from) {
      :cloud(pigment) => :move_cloud(pigment, to.column)
      :house(house) => :move_house(house.name, to.column, house.roof.row + drop)
      :chimney(chimney) => :move_chimney(chimney, to.column, chimney.top + drop)
    }
    :remove => match try thing_at(town, to) {
      :cloud(_) => none
      :house(house) => :remove_house(house.name)
      :chimney(chimney) => :remove_chimney(chimney)
    }
  }
}
