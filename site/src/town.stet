// A town is one puzzle: where its clouds, houses and chimneys are, and how much gutter it has.
import ./grid { Column, Peg, Row, street_row }
import ./mix { Pigment }
import ./order { Order }

pub data Clouds { red: Column, yellow: Column, blue: Column }

// A house takes in water at its roof, and its wall covers the peg below that.
pub data House { name: Text, roof: Peg, order: Order }

// No gutter may touch a chimney. Water that falls on one runs down it, to a drain at its foot.
pub data Chimney { column: Column, top: Row, foot: Row } where top < foot

pub data Town {
  clouds: Clouds,
  houses: List<House>,
  chimneys: List<Chimney> = [],
  gutter_limit: Size,
}

pub type Site = open | roof | wall | chimney | drain

pub fn Clouds.column(self, pigment: Pigment) -> Column {
  match pigment {
    :red => @red
    :yellow => @yellow
    :blue => @blue
  }
}

pub fn Clouds.peg(self, pigment: Pigment) -> Peg { Peg(@column(pigment), 0) }

pub fn Chimney.drain(self) -> Peg { Peg(@column, @foot) }

fn Chimney.covers(self, peg: Peg) -> Bool { peg.column == @column and @top <= peg.row < @foot }

fn House.has_wall_at(self, peg: Peg) -> Bool {
  peg.column == @roof.column and peg.row == @roof.row + 1
}

pub fn Town.site(self, peg: Peg) -> Site {
  if @houses.any(house => house.roof == peg) { return :roof }
  if peg.row == street_row or @chimneys.any(chimney => chimney.drain() == peg) { return :drain }
  if @houses.any(house => house.has_wall_at(peg)) { return :wall }
  if @chimneys.any(chimney => chimney.covers(peg)) { :chimney } else { :open }
}

// Water goes no further than a roof or a drain.
pub fn Town.collects_at(self, peg: Peg) -> Bool { @site(peg) is :roof | :drain }
