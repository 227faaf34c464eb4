fn region(start: Int, end: Int, kind: Size) -> Region {
  Region { extent: Extent { start, end }, kind }
}

fn with_containing(rules: [((Size, Size), Action)]) -> Rulebook {
  kinds = List.filled(3, Traits { priority: 0, is_indivisible: false, least_length: 0 })
  Rulebook(kinds, Map.of_pairs([((0, 1), CrossingAction(:merge))]), Map.of_pairs(rules), Map())
}

test "a rule for crossing goes both ways, and one for containing doesn't" {
  rules = with_containing([((0, 1), :nest)])
  expect rules.action(region(0, 5, 0), region(3, 8, 1)) == :merge
  expect rules.action(region(0, 5, 1), region(3, 8, 0)) == :merge
  expect rules.action(region(0, 9, 0), region(3, 8, 1)) == :nest
  expect rules.action(region(3, 8, 1), region(0, 9, 0)) == :nest
  expect rules.action(region(0, 9, 1), region(3, 8, 0)) is none
}

test "on the same extent, the kind that can hold the other is the outer one" {
  rules = with_containing([((2, 1), :nest), ((1, 0), :nest), ((0, 1), :drop)])
  expect rules.layers[2] < rules.layers[1] < rules.layers[0]
  expect rules.action(region(0, 5, 0), region(0, 5, 1)) == :nest
  expect rules.action(region(0, 5, 1), region(0, 5, 0)) == :nest
}

test "on the same extent, merging is preferred to dropping" {
  rules = with_containing([((0, 1), :drop), ((1, 0), :merge)])
  expect rules.action(region(0, 5, 0), region(0, 5, 1)) == :merge
}

test "a kind that nests in itself doesn't nest in its own double" {
  rules = with_containing([((0, 0), :nest)])
  expect rules.action(region(0, 5, 0), region(0, 4, 0)) == :nest
  expect rules.action(region(0, 5, 0), region(0, 5, 0)) is none
}

test "a circle of nesting rules is broken in the order that the kinds are listed" {
  rules = with_containing([((0, 1), :nest), ((1, 2), :nest), ((2, 0), :nest)])
  expect rules.action(region(0, 5, 0), region(0, 5, 1)) == :nest
  expect rules.action(region(0, 5, 1), region(0, 5, 2)) == :nest
  expect rules.action(region(0, 5, 2), region(0, 5, 0)) is none
}
