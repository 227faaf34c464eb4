const lowest = Int.min_value()
const highest = Int.max_value()

fn region(kind: Size, start: Int, end: Int) -> Region {
  Region { extent: Extent { start, end }, kind }
}

fn edges_of(regions: [Region]) -> Edges {
  var edges = Edges()
  for id, each in regions { edges.add(id, each) }
  edges
}

// The ids of the nearest on the left and on the right.
fn Edges.around(self, kind: Size, start: Int, end: Int) -> (Size?, Size?) {
  extent = Extent { start, end }
  (@nearest(kind, :left, extent), @nearest(kind, :right, extent))
}

test "the nearest region may touch an extent, but not overlap it" {
  edges = edges_of([region(0, 0, 2), region(0, 3, 5), region(0, 8, 9), region(0, 12, 20)])
  expect edges.around(0, 5, 8) == (1, 2)
  expect edges.around(0, 4, 9) == (0, 3)
  expect edges.around(0, 1, 13) == (none, none)
}

test "of equally near regions, the longest is found" {
  edges = edges_of([region(0, 3, 5), region(0, 0, 5), region(0, 8, 20), region(0, 8, 9)])
  expect edges.around(0, 6, 7) == (1, 2)
}

test "regions of other kinds, and those that were removed, aren't found" {
  var edges = edges_of([region(1, 0, 1), region(0, 2, 3), region(2, 6, 7), region(1, 8, 9)])
  expect edges.around(1, 4, 5) == (0, 3)
  edges.remove(region(1, 0, 1))
  edges.remove(region(1, 8, 9))
  expect edges.around(1, 4, 5) == (none, none)
}

test "regions are found from one end of Int's range to the other" {
  edges = edges_of([region(0, lowest, lowest + 1), region(0, highest - 1, highest)])
  expect edges.around(0, lowest, lowest + 1) == (none, 1)
  expect edges.around(0, highest - 1, highest) == (0, none)
  expect edges.around(0, lowest + 1, highest - 1) == (0, 1)
}

test "all the regions on one side are found, whatever their kinds" {
  edges = edges_of([region(0, 0, 2), region(1, 3, 5), region(0, 4, 9), region(1, 8, 20)])
  extent = Extent { start: 5, end: 8 }
  expect edges.all_beside(:left, extent) == [0, 1]
  expect edges.all_beside(:right, extent) == [3]
}
