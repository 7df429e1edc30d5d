import ./samples { hamlet }
import ./tour { tour }

fn sites_down(column: Column, top: Row, count: Size) -> List<Site> {
  List.filled_by(count, i => hamlet().site(Peg(column, top + i)))
}

expect sites_down(3, 5, 4) == [:open, :roof, :wall, :open]
expect sites_down(6, 3, 5) == [:open, :chimney, :chimney, :drain, :open]
expect sites_down(0, 10, 2) == [:open, :drain]

table symbol(site: Site) -> Str {
  :open    => "."
  :roof    => "^"
  :wall    => "H"
  :chimney => "|"
  :drain   => "o"
}

test "every peg of Kiln Hill has what's drawn there" {
  town = tour[4].town
  map = List.filled_by(12, row => List.filled_by(9, column => symbol(town.site(Peg(column, row)))))
  expect map.map(line => line.join("")).join("\n") == """
    .........
    .........
    .........
    .|..|..|.
    .|..|..|.
    .o..|.||.
    ....o.|o.
    ......o..
    .^.......
    .H.....^.
    .......H.
    ooooooooo
    """
}

fn house_at(column: Column, row: Row) -> House {
  House { ..hamlet().houses[0], roof: Peg(column, row) }
}

test "buildings may be neighbors, but can't share a peg" {
  chimney = Chimney { column: 3, top: 4, foot: 6 }
  expect are_apart([house_at(3, 1), house_at(3, 7), house_at(4, 5), house_at(0, 9)], [chimney])
  expect not are_apart([house_at(3, each(2..7))], [chimney])
  expect not are_apart([house_at(3, 1), house_at(5, 1), house_at(3, 3)], [])
  expect not are_apart([], [chimney, Chimney { column: 3, top: 6, foot: 8 }])
  expect not are_apart([house_at(0, 10)], [])
}
