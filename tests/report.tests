import overlaps { CandidateError, TableError }
import ./helpers { found, table_with }
import ./worlds { random_world }

test "each outcome and each reason is explained" {
  settled = table_with([
    :crossing(:link, :name, :merge),
    :crossing(:date, :name, :merge),
    :crossing(:link, :number, :trim),
    :containing(:sentence, :link, :trim),
    :containing(:link, :date, :drop),
  ])
    .settle([
      found(:link, 0, 5),
      found(:date, 8, 12),
      found(:name, 10, 14),
      found(:name, 4, 9, 0.5),
      found(:number, -2, 2),
      found(:sentence, -5, 7),
      found(:date, 1, 3),
      found(:name, 0, 5),
    ])

  expect List.filled_by(settled.fates.size, at => settled.explain(at)) == [
    "kept as link 0..5",
    "kept as date 8..14",
    "merged into date 8..14",
    "dropped: lost 4..9 to link 0..5, which it crossed "
      + "(the table says to merge, but date 8..14 was in the way)",
    "dropped: lost -2..2 to link 0..5, which it crossed "
      + "(the table says to trim, but its kind is indivisible)",
    "trimmed, and lives on in sentence -5..0 and sentence 5..7: "
      + "lost 0..5 to link 0..5, which it contained (the table says to trim)",
    "dropped: lost 1..3 to link 0..5, which it was inside (the table says to drop)",
    "dropped: lost 0..5 to link 0..5, whose extent it shared (the table has no rule for that)",
  ]
}

test "a winner that grows later is described as the loser met it" {
  settled = table_with([:crossing(:link, :name, :merge), :containing(:link, :date, :nest)])
    .settle([found(:link, 0, 5), found(:date, 3, 8), found(:name, 4, 20)])

  expect settled.explain(1)
    == "dropped: lost 3..8 to link 0..5 (now part of link 0..20), which it crossed "
      + "(the table has no rule for that)"
}

test "a winner that changes kind later is described as the loser met it" {
  settled = table_with([
    :crossing(:link, :sentence, :merge),
    :crossing(:link, :date, :merge),
    :containing(:link, :name, :nest),
    :crossing(:date, :sentence, :merge),
  ]).settle([found(:link, 0, 5), found(:date, 8, 20), found(:name, 12, 15), found(:sentence, 4, 9)])

  expect settled.explain(2)
    == "dropped: lost 12..15 to date 8..20 (now part of link 0..20), which it was inside "
      + "(the table has no rule for that)"
}

test "a span that blocked a merge is described as it was then" {
  settled = table_with([
    :crossing(:link, :name, :merge),
    :crossing(:date, :name, :merge),
    :crossing(:link, :sentence, :merge),
    :containing(:sentence, :date, :merge),
    :containing(:link, :date, :merge),
  ]).settle([found(:link, 0, 5), found(:date, 8, 12), found(:name, 4, 9), found(:sentence, 4, 12)])

  expect settled.explain(2)
    == "dropped: lost 4..9 to link 0..5 (now part of link 0..12), which it crossed "
      + "(the table says to merge, but date 8..12 (now part of link 0..12) was in the way)"
}

test "a span's sources are the candidates in it, led by the one that it takes after" (seed: Size) {
  world = random_world(seed, each(false, true), each(false, true))
  settled = world.settled()
  for at, span in settled.spans {
    members =
      List.filled_by(settled.fates.size, i => Size(i)).filter(i => settled.fates[i].spans.has(at))
    expect settled.sources[at].sorted() == members
    lead = world.candidates[settled.sources[at][0]]
    expect lead.kind == span.kind and lead.confidence == span.confidence
  }
}

test "each refusal says what's wrong, and where" {
  table_errors: List<TableError> = [
    :repeated_kind(1),
    :unknown_kind(2),
    :conflicting_rule(3),
    :crossing_nests(4),
    :negative_gap(5),
    :negative_least_length(6),
  ]
  expect table_errors.map(error => "{error}") == [
    "kind 1 has the same name as an earlier one",
    "rule 2 names a kind that isn't in the table",
    "rule 3 contradicts an earlier rule",
    "rule 4 asks for spans that cross to nest",
    "rule 5 has a negative gap",
    "kind 6 has a negative least length",
  ]

  candidate_errors: List<CandidateError> = [:unknown_kind(1), :empty_span(2), :confidence_is_nan(3)]
  expect candidate_errors.map(error => "{error}") == [
    "candidate 1 has a kind that isn't in the table",
    "candidate 2 doesn't end after it starts",
    "candidate 3 has a confidence that isn't a number",
  ]
}
