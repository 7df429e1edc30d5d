// A small town that the tests of the rules share.
import ./grid { Peg }
import ./mix { Mix }
import ./order { Order }
import ./town { Chimney, Clouds, House, Town }

pub fn hamlet(gutter_limit: Size = 300) -> Town {
  amber = Order { recipe: Mix { red: 1, yellow: 3 }, minimum: 8 }
  Town {
    clouds: Clouds { red: 2, yellow: 4, blue: 6 },
    houses: [House { name: "Bakery", roof: Peg(3, 6), order: amber }],
    chimneys: [Chimney { column: 6, top: 4, foot: 6 }],
    gutter_limit,
  }
}
