import ../rulebook { Traits }

fn with_joining(rules: [((Size, Size), Int)]) -> Rulebook {
  kinds = List.filled(4, Traits { priority: 0, is_indivisible: false, least_length: 0 })
  Rulebook(kinds, Map(), Map(), Map.of_pairs(rules))
}

test "survivors wait until a kind that they join has survived too" {
  rules = with_joining([((0, 1), 5), ((0, 2), 3), ((0, 3), 9)])
  var roster = Roster()
  expect roster.add(rules, 10, 0).is_empty() and roster.add(rules, 11, 0).is_empty()
  expect not roster.has_partners(0)

  expect roster.add(rules, 12, 1) == [10, 11]
  expect roster.add(rules, 13, 2).is_empty()
  expect roster.partners_of(0) == Partners { kinds: [1, 2], widest_gap: 5 }
  expect roster.partners_of(2) == Partners { kinds: [0], widest_gap: 3 }
}

test "a kind that joins itself never waits" {
  var roster = Roster()
  expect roster.add(with_joining([((0, 0), 2)]), 10, 0).is_empty()
  expect roster.partners_of(0) == Partners { kinds: [0], widest_gap: 2 }
}

test "a survivor that grows while it waits is listed once" {
  rules = with_joining([((0, 1), 5)])
  var roster = Roster()
  for id in [10, 11, 10, 11] { expect roster.add(rules, id, 0).is_empty() }
  expect roster.add(rules, 14, 1) == [10, 11]
}
