fn span(start: Int, end: Int) -> Extent { Extent { start, end } }

test "extents that only touch don't overlap" {
  expect not span(0, 3).overlaps(span(3, 5)) and not span(3, 5).overlaps(span(0, 3))
  expect span(0, 4).overlaps(span(3, 5)) and span(3, 5).overlaps(span(0, 4))
}

test "an extent that shares an edge with a longer one is inside it" {
  expect span(0, 3).against(span(0, 5)) == :inside
  expect span(0, 5).against(span(2, 5)) == :around
  expect span(0, 5).against(span(0, 5)) == :same
  expect span(0, 5).against(span(4, 6)) == :crosses
}

expect span(Int.min_value(), Int.max_value()).length() == u64.max_value()
