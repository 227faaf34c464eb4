import overlaps { Fate, Kind, Rule }
import ./helpers { Label, found, lost, met, outline, settle, table_with }

test "a span that crosses winners is trimmed back to their edges" {
  trimming = table_with([:crossing(:link, :name, :trim)])
  settled = trimming.settle([found(:name, 3, 12), found(:link, 0, 5), found(:link, 10, 15)])
  expect outline(settled) == "link 0..5, name 5..10, link 10..15"
  losses = [
    lost(3, 5, met(:link, 0, 5, 0), :crosses, :trim_rule),
    lost(10, 12, met(:link, 10, 15, 2), :crosses, :trim_rule),
  ]
  expect settled.fates[0] == Fate { outcome: :trimmed, spans: [1], losses }
}

test "a winner in the middle splits the loser, and both ends are kept" {
  trimming = table_with([:containing(:name, :link, :trim)])
  settled = trimming.settle([found(:name, 0, 12, 0.5), found(:link, 4, 8)])
  expect outline(settled) == "name 0..4 (0.5), link 4..8, name 8..12 (0.5)"
  expect settled.fates[0].spans == [0, 2]
}

test "a span that is trimmed to nothing is dropped" {
  trimming = table_with([:crossing(:link, :name, :trim)])
  settled = trimming.settle([found(:name, 3, 7), found(:link, 0, 5), found(:link, 5, 9)])
  losses = [
    lost(3, 5, met(:link, 0, 5, 0), :crosses, :trim_rule),
    lost(5, 7, met(:link, 5, 9, 1), :crosses, :trim_rule),
  ]
  expect settled.fates[0] == Fate { outcome: :dropped, spans: [], losses }
}

test "an indivisible span is dropped whole, but may trim others" {
  trimming = table_with([:crossing(:link, :number, :trim), :crossing(:number, :sentence, :trim)])
  settled = trimming.settle([found(:number, 3, 8), found(:link, 0, 5)])
  expect outline(settled) == "link 0..5"
  expect settled.fates[0].losses == [lost(3, 8, met(:link, 0, 5, 0), :crosses, :indivisible)]
  expect outline(trimming.settle([found(:number, 3, 8), found(:sentence, 0, 5)]))
    == "sentence 0..3, number 3..8"
}

test "a rule to drop comes before a rule to trim" {
  trimming = table_with([:crossing(:link, :name, :trim)])
  settled = trimming.settle([found(:name, 3, 12), found(:link, 0, 5), found(:date, 10, 15)])
  expect settled.fates[0].losses == [lost(3, 12, met(:date, 10, 15, 1), :crosses, :no_rule)]
}

test "the part that was trimmed away knocks out nothing" {
  trimming = table_with([:crossing(:link, :date, :trim), :containing(:link, :number, :nest)])
  settled = trimming.settle([found(:link, 0, 8), found(:date, 4, 12), found(:number, 5, 7)])
  expect outline(settled) == "link 0..8 [number 5..7], date 8..12"
}

test "what's left after a trim is judged again" {
  trimming = table_with([
    :containing(:link, :date, :nest),
    :containing(:sentence, :link, :nest),
    :containing(:sentence, :date, :trim),
  ])

  // The sentence could hold the link, but once the date has split it, its left end crosses it.
  settled = trimming.settle([found(:sentence, 0, 20), found(:link, 5, 15), found(:date, 10, 15)])
  expect outline(settled) == "link 5..15 [date 10..15], sentence 15..20"
  losses = [
    lost(0, 10, met(:link, 5, 15, 0), :crosses, :no_rule),
    lost(10, 15, met(:date, 10, 15, 1), :around, :trim_rule),
  ]
  expect settled.fates[0] == Fate { outcome: :trimmed, spans: [2], losses }
}

test "of nested winners the outermost is named, even if they have the same extent" {
  trimming = table_with([
    :containing(:date, :link, :nest),
    :crossing(:link, :name, :trim),
    :crossing(:date, :name, :trim),
  ])

  for link_start in [0, 2] {
    settled = trimming.settle([found(:name, 3, 9), found(:link, link_start, 5), found(:date, 0, 5)])
    expect outline(settled) == "date 0..5 [link {link_start}..5], name 5..9"
    expect settled.fates[0].losses == [lost(3, 5, met(:date, 0, 5, 0), :crosses, :trim_rule)]
  }
}

test "on one extent, a rule to trim comes before a rule to drop" {
  rules: List<Rule<Label>> = [:containing(:link, :date, :drop), :containing(:date, :link, :trim)]
  candidates = [found(:link, 0, 10, 0.9), found(:date, 0, 10, 0.5)]
  opening = "dropped: lost 0..10 to link 0..10, whose extent it shared"

  divisible = settle(rules, candidates)
  expect outline(divisible) == "link 0..10 (0.9)"
  expect divisible.explain(1) == "{opening} (the table says to trim)"

  indivisible = settle(rules, candidates, Kind { name: Label.date, is_indivisible: true })
  expect outline(indivisible) == "link 0..10 (0.9)"
  expect indivisible.explain(1) == "{opening} (the table says to trim, but its kind is indivisible)"
}
