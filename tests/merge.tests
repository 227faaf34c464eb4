import overlaps { Fate, Rule }
import ./helpers { Label, found, lost, met, outline, settle, table_with }

const names_merge: List<Rule<Label>> = [
  :crossing(:name, :name, :merge),
  :containing(:name, :name, :merge),
]

test "a merged span covers both, and has the winner's kind and confidence" {
  merging = table_with([:crossing(:link, :name, :merge)])
  settled = merging.settle([found(:name, 3, 12, 0.9), found(:link, 0, 5, 0.2)])
  expect outline(settled) == "link 0..12 (0.2)"
  expect settled.fates[0] == Fate<Label> { outcome: :merged, spans: [0], losses: [] }
  expect settled.fates[1].outcome == :kept
}

test "spans that only touch don't merge" {
  settled = table_with(names_merge).settle([found(:name, 0, 5), found(:name, 5, 9)])
  expect outline(settled) == "name 0..5, name 5..9"
}

test "a bridge merges two survivors, and those that lost to either name the merged span" {
  settled = table_with(names_merge + [:containing(:number, :name, :drop)]).settle([
    found(:name, 0, 5, 0.8),
    found(:name, 8, 12, 0.9),
    found(:name, 4, 9, 0.1),
    found(:number, 0, 6),
  ])

  expect outline(settled) == "name 0..12 (0.9)"
  expect settled.fates.map(fate => fate.outcome) == [:merged, :kept, :merged, :dropped]
  expect settled.fates[3].losses[0].winner == met(:name, 0, 12, 0)
}

test "a bridge can't fuse two kinds that don't merge with each other" {
  merging = table_with([:crossing(:link, :name, :merge), :crossing(:date, :name, :merge)])
  settled = merging.settle([found(:link, 0, 5), found(:date, 8, 12), found(:name, 4, 9)])
  expect outline(settled) == "link 0..5, date 8..12"
  expect settled.fates[2].losses
    == [lost(4, 9, met(:link, 0, 5, 0), :crosses, :merge_blocked_by(met(:date, 8, 12, 1)))]
}

test "a merge is called off if the merged span couldn't hold what the loser could" {
  rules: List<Rule<Label>> = [:crossing(:link, :name, :merge), :containing(:name, :date, :nest)]
  candidates = [found(:link, 0, 5), found(:date, 7, 9), found(:name, 4, 12)]
  expect outline(table_with(rules).settle(candidates)) == "link 0..5, date 7..9"
  expect outline(table_with(rules + [:containing(:link, :date, :nest)]).settle(candidates))
    == "link 0..12 [date 7..9]"
}

test "a merge is called off for a child that's far from the bridge" {
  merging = table_with([
    :crossing(:link, :sentence, :merge),
    :crossing(:date, :sentence, :merge),
    :crossing(:link, :date, :merge),
    :containing(:date, :number, :nest),
  ])

  settled = merging.settle([
    found(:link, 0, 5),
    found(:date, 8, 20),
    found(:number, 16, 20),
    found(:sentence, 4, 9),
  ])

  expect outline(settled) == "link 0..5, date 8..20 [number 16..20]"
  expect settled.fates[3].losses
    == [lost(4, 9, met(:link, 0, 5, 0), :crosses, :merge_blocked_by(met(:number, 16, 20, 2)))]
}

test "a loser is trimmed first, and what's left of it merges" {
  settled = table_with(names_merge + [:crossing(:link, :name, :trim)])
    .settle([found(:link, 0, 5), found(:name, 8, 12, 0.9), found(:name, 3, 10, 0.5)])

  expect outline(settled) == "link 0..5, name 5..12 (0.9)"
  expect settled.fates[2] == Fate {
    outcome: :trimmed,
    spans: [1],
    losses: [lost(3, 5, met(:link, 0, 5, 0), :crosses, :trim_rule)],
  }
}

test "a join rule merges its kinds, however they overlap" {
  joining = table_with([:joining(:name, :link, 0)])
  (start, end) = each((2, 6), (5, 7), (2, 10), (4, 8))
  settled = joining.settle([found(:link, 4, 8), found(:name, start, end)])
  expect outline(settled) == "link {min(start, 4)}..{max(end, 8)}"
  expect settled.fates[1].outcome == :merged
}

test "a way of overlapping that has its own rule follows that, and not the join rule" {
  rules: List<Rule<Label>> = [:containing(:link, :name, :drop), :joining(:link, :name, 0)]
  link = found(:link, 4, 8)
  expect table_with(rules).settle([link, found(:name, 5, 7)]).fates[1].losses
    == [lost(5, 7, met(:link, 4, 8, 0), :inside, :drop_rule)]
  expect outline(table_with(rules).settle([link, found(:name, 2, 10)])) == "link 2..10"

  // On one extent the name also contains the link, which has no rule of its own.
  expect table_with(rules).settle([link, found(:name, 4, 8)]).fates[1].outcome == :merged

  dropping = table_with(rules + [:crossing(:name, :link, :drop)])
  expect outline(dropping.settle([link, found(:name, 2, 6)])) == "link 4..8"
}

test "a weak span can merge two stronger ones that had nested" {
  settled = settle(
    [
      :containing(:sentence, :name, :nest),
      :crossing(:name, :name, :merge),
      :crossing(:name, :sentence, :merge),
    ],
    [found(:name, 10, 18, 0.9), found(:sentence, 0, 20, 0.8), found(:name, 15, 25, 0.5)],
  )

  expect outline(settled) == "name 0..25 (0.9)"
  expect settled.sources == [[0, 1, 2]]
}
