import ./samples { hamlet }

fn sites_down(column: Column, top: Row, count: Size) -> List<Site> {
  List.filled_by(count, i => hamlet().site(Peg(column, top + i)))
}

expect sites_down(3, 5, 4) == [:open, :roof, :wall, :open]
expect sites_down(6, 3, 5) == [:open, :chimney, :chimney, :drain, :open]
expect sites_down(0, 10, 2) == [:open, :drain]
