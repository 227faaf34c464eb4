import overlaps { Fate, Kind, Table }
import ./helpers { Label, found, lost, met, outline, table_with }

test "no candidates give an empty forest" {
  settled = table_with([]).settle([])
  expect settled.spans.is_empty() and settled.roots.is_empty() and settled.fates.is_empty()
}

test "spans that are apart or only touch are all kept, in reading order" {
  settled = table_with([]).settle([found(:link, 9, 12), found(:date, -4, 0), found(:name, 0, 9)])
  expect outline(settled) == "date -4..0, name 0..9, link 9..12"
  expect settled.fates[0] == Fate<Label> { outcome: :kept, spans: [2], losses: [] }
}

test "priority beats confidence, and the loser is told that there was no rule" {
  settled = table_with([]).settle([found(:date, 5, 9, 0.99), found(:link, 0, 20, 0.1)])
  expect outline(settled) == "link 0..20 (0.1)"
  expect settled.fates[0] == Fate {
    outcome: :dropped,
    spans: [],
    losses: [lost(5, 9, met(:link, 0, 20, 0), :inside, :no_rule)],
  }
}

test "confidence decides between kinds of equal priority" {
  level = Table.new(Label.all.map(name => Kind { name }), [:crossing(:link, :date, :drop)])
  settled = level.settle([found(:link, 0, 20, 0.4), found(:date, 18, 22, 0.6)])
  expect outline(settled) == "date 18..22 (0.6)"
  expect settled.fates[0].losses == [lost(0, 20, met(:date, 18, 22, 0), :crosses, :drop_rule)]
}

test "a dropped span doesn't knock out the one behind it" {
  settled = table_with([]).settle([found(:link, 0, 5), found(:date, 4, 9), found(:name, 8, 12)])
  expect outline(settled) == "link 0..5, name 8..12"
}

test "the strongest of several winners is named" {
  settled = table_with([]).settle([found(:date, 0, 5), found(:link, 6, 9), found(:name, 0, 12)])
  expect settled.fates[2].losses == [lost(0, 12, met(:link, 6, 9, 1), :around, :no_rule)]
}

test "equal candidates share one span and one fate" {
  settled = table_with([]).settle([found(:date, 0, 5), found(:date, 0, 5), found(:date, 0, 5, 0.5)])
  expect outline(settled) == "date 0..5"
  expect settled.fates.map(fate => fate.outcome) == [:kept, :kept, :dropped]
}

test "a bad candidate is refused by its position" {
  plain = table_with([])
  expect plain.settle([found(:date, 0, 5), found(:date, 5, 5)]) fails :empty_span(1)
  expect plain.settle([found(:date, 6, 5)]) fails :empty_span(0)
  expect plain.settle([found(:date, 0, 5, 0.0 / 0.0)]) fails :confidence_is_nan(0)

  links = Table.new([Kind { name: Label.link }], [])
  expect links.settle([found(:link, 0, 5), found(:date, 7, 9)]) fails :unknown_kind(1)
}
