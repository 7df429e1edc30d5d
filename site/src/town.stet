// A town is one puzzle: where its clouds, houses and chimneys are, and how much gutter it has.
import json { Json }
import ./grid { Column, Peg, Row, street_row }
import ./mix { Pigment }
import ./order { Order }

pub data Clouds { red: Column, yellow: Column, blue: Column }
pub Clouds is Json

// A house takes in water at its roof, and its wall covers the peg below that.
pub data House { name: Text, roof: Peg, order: Order }
pub House is Json

// No gutter may touch a chimney. Water that falls on one runs down it, to a drain at its foot.
pub data Chimney { column: Column, top: Row, foot: Row } where top < foot
pub Chimney is Json

pub data Town {
  clouds: Clouds,
  houses: List<House>,
  chimneys: List<Chimney> = [],
  gutter_limit: Size,
} where are_apart(houses, chimneys)

pub type Site = open | roof | wall | chimney | drain

pub fn Clouds.column(self, pigment: Pigment) -> Column {
  match pigment {
    :red => @red
    :yellow => @yellow
    :blue => @blue
  }
}

pub fn Clouds.peg(self, pigment: Pigment) -> Peg { Peg(@column(pigment), 0) }

pub fn Chimney.drain(self) -> Peg { Peg(@column, @foot) }

fn Chimney.covers(self, peg: Peg) -> Bool { peg.column == @column and @top <= peg.row < @foot }

fn House.has_wall_at(self, peg: Peg) -> Bool {
  peg.column == @roof.column and peg.row == @roof.row + 1
}

pub fn Town.site(self, peg: Peg) -> Site {
  // Most other claims rest on this function, so these use coordinates and none of its helpers.
  spec is_roof = any house in @houses { house.roof == peg }
  spec is_wall = any house in @houses {
    house.roof.column == peg.column and house.roof.row == peg.row - 1
  }

  spec is_drain = peg.row == street_row
    or any chimney in @chimneys { chimney.column == peg.column and chimney.foot == peg.row }
  spec is_chimney = any chimney in @chimneys { is_on_shaft(chimney, peg) }

  claim (result == :roof) == is_roof
  claim (result == :drain) == is_drain
  claim (result == :wall) == is_wall
  claim (result == :chimney) == is_chimney

  if @houses.any(house => house.roof == peg) { return :roof }
  if peg.row == street_row or @chimneys.any(chimney => chimney.drain() == peg) { return :drain }
  if @houses.any(house => house.has_wall_at(peg)) { return :wall }
  if @chimneys.any(chimney => chimney.covers(peg)) { :chimney } else { :open }
}

// Water goes no further than a roof or a drain.
pub fn Town.collects_at(self, peg: Peg) -> Bool { @site(peg) is :roof | :drain }

// A chimney's shaft is every peg from its top down to the one above its drain.
pub spec fn is_on_shaft(chimney: Chimney, peg: Peg) -> Bool {
  peg.column == chimney.column and peg.row >= chimney.top and peg.row < chimney.foot
}

// Nothing is built on anything else. A house takes three pegs, for its roof, its wall and its sign.
pub fn are_apart(houses: [House], chimneys: [Chimney]) -> Bool {
  for i, house in houses {
    plot = house.plot()
    if plot.bottom > street_row { return false }
    if houses[..i].any(other => plot.overlaps(other.plot())) { return false }
    if chimneys.any(chimney => plot.overlaps(chimney.plot())) { return false }
  }

  for i, chimney in chimneys {
    if chimneys[..i].any(other => chimney.plot().overlaps(other.plot())) { return false }
  }

  true
}

// The pegs that a building takes up.
pub data Plot { column: Int, top: Int, bottom: Int }

pub fn House.plot(self) -> Plot {
  Plot { column: @roof.column, top: @roof.row, bottom: @roof.row + 2 }
}

pub fn Chimney.plot(self) -> Plot { Plot { column: @column, top: @top, bottom: @foot } }

pub fn Plot.has(self, peg: Peg) -> Bool { peg.column == @column and @top <= peg.row <= @bottom }

fn Plot.overlaps(self, other: Plot) -> Bool {
  @column == other.column and @top <= other.bottom and other.top <= @bottom
}
