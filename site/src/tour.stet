// The twelve towns that were made by hand. Each of the first few teaches one idea.
import ./grid { Column, Gutter, Peg, Row }
import ./mix { Mix }
import ./order { Buckets, Order, Recipe }
import ./puzzle { Puzzle }
import ./town { Chimney, Clouds, House, Town }

pub const tour: List<Puzzle> = [
  first_drops,
  marmalade_row,
  two_forks,
  plum_crossing,
  kiln_hill,
  spillway,
  amber_steps,
  mudlark_lane,
  three_sisters,
  dyers_yard,
  eighth_wonder,
  rainbow_terrace,
]

fn house(name: Str, roof: Peg, recipe: Recipe, minimum: Buckets) -> House {
  House { name, roof, order: Order { recipe, minimum } }
}

const first_drops = Puzzle {
  name: "First Drops",
  advice: "Rain falls straight down until a gutter leads it aside. Drag one length downhill from a cloud, so that its rain falls on the roof that ordered it, and then start the rain.",
  town: Town {
    clouds: Clouds { red: 1, yellow: 4, blue: 7 },
    houses: [
      house("Bakery", Peg(2, 5), Mix { red: 1 }, 8),
      house("Dairy", Peg(4, 8), Mix { yellow: 1 }, 8),
      house("Inn", Peg(6, 6), Mix { blue: 1 }, 8),
    ],
    gutter_limit: 22,
  },
  solution: [Gutter(7, 0, :left), Gutter(1, 3, :right)],
}

const marmalade_row = Puzzle {
  name: "Marmalade Row",
  advice: "Streams that meet at a peg blend into one. The Jam Shop wants red and yellow in equal parts.",
  town: Town {
    clouds: Clouds { red: 1, yellow: 5, blue: 7 },
    houses: [
      house("Jam Shop", Peg(3, 7), Mix { red: 1, yellow: 1 }, 16),
      house("Laundry", Peg(6, 5), Mix { blue: 1 }, 8),
    ],
    gutter_limit: 20,
  },
  solution: [
    Gutter(7, 3, :left), Gutter(1, 4, :right), Gutter(5, 4, :left), Gutter(2, 5, :right),
    Gutter(4, 6, :left),
  ],
}

const two_forks = Puzzle {
  name: "Two Forks",
  advice: "Two gutters from one peg make a fork, which halves the stream. Gutter is scarcer here, but falling is free.",
  town: Town {
    clouds: Clouds { red: 1, yellow: 4, blue: 7 },
    houses: [
      house("Forge", Peg(2, 7), Mix { red: 2, yellow: 1 }, 12),
      house("Boathouse", Peg(6, 8), Mix { yellow: 1, blue: 2 }, 12),
    ],
    gutter_limit: 14,
  },
  solution: [
    Gutter(4, 3, :left), Gutter(4, 3, :right), Gutter(1, 5, :right), Gutter(3, 6, :left),
    Gutter(7, 6, :left), Gutter(5, 7, :right),
  ],
}

const plum_crossing = Puzzle {
  name: "Plum Crossing",
  advice: "Red has to get past yellow. Gutters that cross between pegs, like an X, keep their colors apart.",
  town: Town {
    clouds: Clouds { red: 2, yellow: 4, blue: 6 },
    houses: [
      house("Apiary", Peg(1, 7), Mix { yellow: 1 }, 8),
      house("Winery", Peg(5, 8), Mix { red: 1, blue: 1 }, 16),
    ],
    gutter_limit: 10,
  },
  solution: [
    Gutter(4, 3, :left), Gutter(2, 4, :right), Gutter(3, 4, :left), Gutter(2, 5, :left),
    Gutter(6, 5, :left), Gutter(3, 6, :right), Gutter(4, 7, :right),
  ],
}

const kiln_hill = Puzzle {
  name: "Kiln Hill",
  advice: "No gutter may touch a chimney, and rain that lands on one is lost down its drain.",
  town: Town {
    clouds: Clouds { red: 1, yellow: 4, blue: 7 },
    houses: [
      house("Pottery", Peg(1, 8), Mix { red: 1, yellow: 1 }, 16),
      house("Bathhouse", Peg(7, 9), Mix { blue: 1 }, 8),
    ],
    chimneys: [
      Chimney { column: 1, top: 3, foot: 5 },
      Chimney { column: 4, top: 3, foot: 6 },
      Chimney { column: 7, top: 3, foot: 6 },
      Chimney { column: 6, top: 5, foot: 7 },
    ],
    gutter_limit: 8,
  },
  solution: [
    Gutter(1, 0, :right), Gutter(4, 0, :left), Gutter(7, 2, :right), Gutter(3, 5, :left),
    Gutter(2, 6, :left), Gutter(8, 7, :left),
  ],
}

const spillway = Puzzle {
  name: "Spillway",
  advice: "There's more red here than anyone wants. Send what's left to a drain, and mind whose roof is below.",
  town: Town {
    clouds: Clouds { red: 2, yellow: 4, blue: 7 },
    houses: [
      house("Bakery", Peg(3, 7), Mix { red: 1, yellow: 2 }, 12),
      house("School", Peg(5, 9), Mix { blue: 1 }, 4),
      house("Chapel", Peg(8, 6), Mix { blue: 1 }, 4),
    ],
    chimneys: [Chimney { column: 6, top: 2, foot: 4 }, Chimney { column: 1, top: 4, foot: 6 }],
    gutter_limit: 9,
  },
  solution: [
    Gutter(4, 3, :left), Gutter(7, 5, :left), Gutter(7, 5, :right), Gutter(2, 6, :left),
    Gutter(2, 6, :right), Gutter(6, 6, :left),
  ],
}

const amber_steps = Puzzle {
  name: "Amber Steps",
  advice: "Half of a half is a quarter. What could you do with the three quarters that are left?",
  town: Town {
    clouds: Clouds { red: 2, yellow: 5, blue: 7 },
    houses: [
      house("Chandler", Peg(3, 8), Mix { red: 1, yellow: 3 }, 8),
      house("Florist", Peg(7, 7), Mix { yellow: 1, blue: 4 }, 10),
    ],
    chimneys: [Chimney { column: 1, top: 5, foot: 7 }, Chimney { column: 5, top: 6, foot: 8 }],
    gutter_limit: 13,
  },
  solution: [
    Gutter(5, 2, :left), Gutter(5, 2, :down), Gutter(2, 3, :left), Gutter(2, 3, :down),
    Gutter(5, 3, :left), Gutter(5, 3, :right), Gutter(6, 5, :right), Gutter(2, 6, :left),
    Gutter(2, 6, :right), Gutter(4, 6, :left),
  ],
}

const mudlark_lane = Puzzle {
  name: "Mudlark Lane",
  advice: "The Pottery wants clay, which takes all three colors. A blend can be forked too, and both halves keep its recipe.",
  town: Town {
    clouds: Clouds { red: 6, yellow: 1, blue: 4 },
    houses: [
      house("Grocer", Peg(1, 8), Mix { yellow: 1, blue: 1 }, 8),
      house("Pottery", Peg(4, 9), Mix { red: 2, yellow: 1, blue: 1 }, 8),
      house("Post Office", Peg(7, 6), Mix { red: 1 }, 4),
    ],
    chimneys: [Chimney { column: 3, top: 5, foot: 7 }, Chimney { column: 6, top: 7, foot: 9 }],
    gutter_limit: 13,
  },
  solution: [
    Gutter(4, 0, :left), Gutter(1, 1, :right), Gutter(3, 1, :left), Gutter(2, 2, :left),
    Gutter(2, 2, :right), Gutter(3, 3, :down), Gutter(3, 3, :right), Gutter(6, 5, :left),
    Gutter(6, 5, :right), Gutter(5, 8, :left),
  ],
}

const three_sisters = Puzzle {
  name: "Three Sisters",
  advice: "Each sister wants half of two clouds, so there isn't a drop to spare.",
  town: Town {
    clouds: Clouds { red: 1, yellow: 4, blue: 7 },
    houses: [
      house("Clementine", Peg(1, 7), Mix { red: 1, yellow: 1 }, 8),
      house("Violet", Peg(4, 9), Mix { red: 1, blue: 1 }, 8),
      house("Olive", Peg(7, 7), Mix { yellow: 1, blue: 1 }, 8),
    ],
    chimneys: [Chimney { column: 4, top: 3, foot: 5 }],
    gutter_limit: 16,
  },
  solution: [
    Gutter(1, 0, :right), Gutter(4, 2, :left), Gutter(4, 2, :right), Gutter(7, 2, :left),
    Gutter(7, 2, :down), Gutter(5, 3, :right), Gutter(6, 3, :left), Gutter(2, 4, :down),
    Gutter(2, 4, :right), Gutter(3, 4, :left), Gutter(6, 5, :right), Gutter(2, 6, :left),
    Gutter(3, 6, :right), Gutter(5, 6, :left),
  ],
}

const dyers_yard = Puzzle {
  name: "Dyers' Yard",
  advice: "Work out how many buckets of each color an order takes before you hang anything.",
  town: Town {
    clouds: Clouds { red: 2, yellow: 7, blue: 4 },
    houses: [
      house("Tailor", Peg(2, 9), Mix { red: 3, blue: 1 }, 8),
      house("Weaver", Peg(6, 8), Mix { yellow: 2, blue: 3 }, 10),
    ],
    chimneys: [Chimney { column: 4, top: 4, foot: 6 }, Chimney { column: 8, top: 5, foot: 8 }],
    gutter_limit: 14,
  },
  solution: [
    Gutter(4, 1, :down), Gutter(4, 1, :right), Gutter(4, 3, :left), Gutter(4, 3, :right),
    Gutter(2, 6, :down), Gutter(2, 6, :right), Gutter(5, 7, :right), Gutter(7, 7, :left),
    Gutter(7, 7, :right), Gutter(2, 8, :down), Gutter(2, 8, :right), Gutter(3, 8, :left),
  ],
}

const eighth_wonder = Puzzle {
  name: "Eighth Wonder",
  advice: "Five buckets are four and one. Three are two and one.",
  town: Town {
    clouds: Clouds { red: 4, yellow: 1, blue: 7 },
    houses: [
      house("Observatory", Peg(3, 9), Mix { red: 5, yellow: 3 }, 8),
      house("Library", Peg(7, 8), Mix { red: 1, blue: 2 }, 6),
    ],
    chimneys: [Chimney { column: 1, top: 5, foot: 7 }, Chimney { column: 5, top: 6, foot: 8 }],
    gutter_limit: 16,
  },
  solution: [
    Gutter(1, 0, :right), Gutter(2, 1, :left), Gutter(2, 1, :right), Gutter(3, 2, :down),
    Gutter(3, 2, :right), Gutter(4, 2, :left), Gutter(4, 2, :right), Gutter(5, 3, :left),
    Gutter(5, 3, :right), Gutter(4, 7, :left), Gutter(4, 7, :down), Gutter(6, 7, :right),
    Gutter(7, 7, :left), Gutter(7, 7, :down),
  ],
}

const rainbow_terrace = Puzzle {
  name: "Rainbow Terrace",
  advice: "Five houses have ordered all 24 buckets between them. Red has a long way to go.",
  town: Town {
    clouds: Clouds { red: 3, yellow: 5, blue: 7 },
    houses: [
      house("Forge", Peg(0, 7), Mix { red: 1 }, 2),
      house("Bakery", Peg(2, 8), Mix { red: 1, yellow: 2 }, 6),
      house("Dairy", Peg(4, 9), Mix { yellow: 1 }, 2),
      house("Boathouse", Peg(6, 8), Mix { yellow: 1, blue: 2 }, 6),
      house("Winery", Peg(8, 7), Mix { red: 1, blue: 1 }, 8),
    ],
    chimneys: [Chimney { column: 1, top: 5, foot: 7 }, Chimney { column: 7, top: 5, foot: 7 }],
    gutter_limit: 20,
  },
  solution: [
    Gutter(3, 0, :left), Gutter(3, 0, :right), Gutter(2, 1, :left), Gutter(4, 1, :right),
    Gutter(5, 1, :left), Gutter(5, 2, :right), Gutter(4, 3, :left), Gutter(4, 3, :right),
    Gutter(6, 3, :right), Gutter(7, 3, :left), Gutter(7, 3, :down), Gutter(1, 4, :left),
    Gutter(1, 4, :right), Gutter(3, 4, :left), Gutter(7, 4, :right), Gutter(5, 5, :left),
    Gutter(5, 5, :right),
  ],
}
