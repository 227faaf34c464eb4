import overlaps { Fate, Kind, Rule, Table }
import ./helpers { Label, found, highest, lowest, outline, settle }

test "fragments join if they touch or are within the gap" {
  settled = settle(
    [:joining(:speech, :speech, 2)],
    [
      found(:speech, 0, 10, 0.6),
      found(:speech, 10, 20, 0.9),
      found(:speech, 22, 30, 0.7),
      found(:speech, 33, 40, 0.8),
    ],
  )

  expect outline(settled) == "speech 0..30 (0.9) gap 20..22, speech 33..40 (0.8)"
  expect settled.fates.map(fate => fate.outcome) == [:merged, :kept, :merged, :kept]
  expect settled.sources == [[1, 2, 0], [3]]
  expect settled.explain(0) == "merged into speech 0..30"
}

test "what's judged later meets the joined span, gap and all" {
  rules: List<Rule<Label>> = [:joining(:speech, :speech, 3)]
  candidates = [
    found(:speech, 0, 10, 0.9),
    found(:speech, 13, 20, 0.8),
    found(:speech, 11, 12, 0.5),
  ]
  merged = settle(rules, candidates)
  expect outline(merged) == "speech 0..20 (0.9) gap 10..11 gap 12..13"
  expect merged.fates[2].outcome == :merged

  dropped = settle(rules + [:containing(:speech, :speech, :drop)], candidates)
  expect outline(dropped) == "speech 0..20 (0.9) gap 10..13"
  expect dropped.explain(2)
    == "dropped: lost 11..12 to speech 0..20, which it was inside (the table says to drop)"
}

test "a stronger span in the gap calls a join off, unless it can nest" {
  rules: List<Rule<Label>> = [:joining(:speech, :speech, 2)]
  candidates = [found(:speech, 0, 10, 0.9), found(:speech, 12, 20, 0.8), found(:beep, 10, 12)]
  strong = Kind { name: Label.beep, priority: 1 }
  apart = settle(rules, candidates, strong)
  expect outline(apart) == "speech 0..10 (0.9), beep 10..12, speech 12..20 (0.8)"
  expect apart.fates.all(fate => fate.outcome == :kept and fate.losses.is_empty())

  nested = settle(rules + [:containing(:speech, :beep, :nest)], candidates, strong)
  expect outline(nested) == "speech 0..20 (0.9) gap 10..12 [beep 10..12]"

  dropped = settle(rules, candidates, Kind { name: Label.beep, priority: -1 })
  expect outline(dropped) == "speech 0..20 (0.9) gap 10..12"
  expect dropped.explain(2)
    == "dropped: lost 10..12 to speech 0..20, which it was inside (the table has no rule for that)"
}

test "names join within a sentence, but not from one to the next" {
  settled = settle(
    [:joining(:name, :name, 1), :containing(:sentence, :name, :nest)],
    [
      found(:sentence, 0, 10),
      found(:sentence, 11, 30),
      found(:name, 6, 10, 0.9),
      found(:name, 11, 14, 0.7),
      found(:name, 15, 19, 0.8),
    ],
    Kind { name: Label.sentence, priority: 1 },
  )

  expect outline(settled)
    == "sentence 0..10 [name 6..10 (0.9)], sentence 11..30 [name 11..19 (0.8) gap 14..15]"
  expect settled.fates.all(fate => fate.losses.is_empty())
}

test "the stronger neighbor comes first, and the new span goes by its own kind" {
  rules: List<Rule<Label>> = [:joining(:number, :street, 1), :joining(:number, :city, 1)]
  candidates = [found(:city, 0, 6, 0.8), found(:number, 7, 9, 0.5), found(:street, 10, 20, 0.9)]
  expect outline(settle(rules, candidates)) == "city 0..6 (0.8), street 7..20 (0.9) gap 9..10"
  expect outline(settle(rules + [:joining(:street, :city, 1)], candidates))
    == "street 0..20 (0.9) gap 6..7 gap 9..10"
}

test "a trimmed piece joins, but not across what trimmed it" {
  settled = settle(
    [:joining(:music, :music, 5), :containing(:music, :beep, :trim)],
    [found(:beep, 40, 42), found(:music, 0, 100, 0.5), found(:music, 103, 110, 0.9)],
    Kind { name: Label.beep, priority: 1 },
  )

  expect outline(settled) == "music 0..40 (0.5), beep 40..42, music 42..110 (0.9) gap 100..103"
  Fate { outcome, spans, losses } = settled.fates[1]
  expect outcome == :trimmed and spans == [0, 2]
  expect losses.map(loss => (loss.start, loss.end)) == [(40, 42)]
}

test "a dropped candidate joins nothing" {
  settled = settle(
    [:joining(:name, :name, 1)],
    [
      found(:name, 0, 4, 0.9),
      found(:name, 5, 11, 0.5),
      found(:name, 12, 16, 0.8),
      found(:link, 7, 9),
    ],
    Kind { name: Label.link, priority: 1 },
  )

  expect outline(settled) == "name 0..4 (0.9), link 7..9, name 12..16 (0.8)"
  expect settled.explain(1)
    == "dropped: lost 5..11 to link 7..9, which it contained (the table has no rule for that)"
}

test "a gap may be as large as any position" {
  rules: List<Rule<Label>> = [:joining(:speech, :speech, highest)]
  last = found(:speech, highest - 1, highest)
  expect settle(rules, [found(:speech, lowest, lowest + 1), last]).spans.size == 2
  expect outline(settle(rules, [found(:speech, -1, 0), last]))
    == "speech -1..{highest} gap 0..{highest - 1}"
  expect settle(rules, [found(:speech, -2, -1), last]).spans.size == 1
  expect settle(rules, [found(:speech, -3, -2), last]).spans.size == 2
}

test "of two neighbors that are pieces of one candidate, the left is tried first" {
  settled = settle(
    [
      :containing(:music, :beep, :trim),
      :joining(:music, :speech, 1),
      :containing(:beep, :speech, :nest),
      :crossing(:music, :beep, :merge),
    ],
    [found(:beep, 10, 14), found(:music, 0, 30, 0.9), found(:speech, 11, 13, 0.5)],
  )

  expect outline(settled) == "beep 0..14, music 14..30 (0.9)"
}

test "of equally near neighbors only the outermost is tried" {
  rules: List<Rule<Label>> = [
    :containing(:sentence, :name, :nest),
    :joining(:name, :city, 1),
    :joining(:sentence, :city, 1),
  ]

  candidates = [found(:name, 6, 10), found(:sentence, 0, 10, 0.9), found(:city, 11, 15, 0.5)]
  expect outline(settle(rules, candidates)) == "sentence 0..15 (0.9) gap 10..11 [name 6..10]"
}

test "a join that's called off takes its merges with it" {
  rules: List<Rule<Label>> = [:joining(:speech, :speech, 5), :containing(:speech, :music, :merge)]
  candidates = [
    found(:speech, 0, 10, 0.9),
    found(:speech, 15, 20, 0.8),
    found(:music, 11, 12, 0.85),
  ]
  expect outline(settle(rules, candidates)) == "speech 0..20 (0.9) gap 10..11 gap 12..15"

  blocked = candidates[..] + [found(:beep, 13, 14)]
  expect settle(rules, blocked) == settle(rules[1..], blocked)
}

test "an indivisible span may join" {
  settled = settle(
    [:joining(:number, :number, 0)],
    [found(:number, 0, 3), found(:number, 3, 5)],
    Kind { name: Label.number, is_indivisible: true },
  )

  expect outline(settled) == "number 0..5"
}

test "what a source lost is a gap, and runs on into the gap beside it" {
  settled = settle(
    [
      :joining(:speech, :music, 5),
      :crossing(:music, :beep, :trim),
      :containing(:speech, :beep, :nest),
    ],
    [found(:beep, 8, 12), found(:speech, 13, 20, 0.9), found(:music, 0, 10, 0.5)],
  )

  expect outline(settled) == "speech 0..20 (0.9) gap 8..13 [beep 8..12]"
}

test "what a source kept in another span isn't a gap" {
  settled = settle(
    [
      :joining(:speech, :music, 9),
      :containing(:music, :beep, :trim),
      :containing(:speech, :beep, :nest),
      :containing(:speech, :music, :nest),
    ],
    [found(:beep, 4, 6), found(:speech, 12, 20, 0.9), found(:music, 0, 10, 0.5)],
  )

  expect outline(settled) == "speech 0..20 (0.9) gap 4..6 gap 10..12 [beep 4..6, music 6..10 (0.5)]"
}

test "a growing span takes in at once all the weaker survivors that it merges with" {
  settled = settle(
    [
      :crossing(:speech, :speech, :merge),
      :crossing(:speech, :music, :merge),
      :crossing(:speech, :jingle, :merge),
      :containing(:music, :jingle, :nest),
      :containing(:speech, :jingle, :nest),
    ],
    [
      found(:speech, 0, 10, 0.9),
      found(:music, 12, 30, 0.8),
      found(:jingle, 14, 25, 0.7),
      found(:speech, 8, 16, 0.5),
    ],
  )

  expect outline(settled) == "speech 0..30 (0.9)"
  expect settled.sources == [[0, 1, 2, 3]]
}

test "settling a result's own spans again may join some and drop others" {
  rules: List<Rule<Label>> = [:joining(:speech, :speech, 2)]
  first = settle(rules, [
    found(:speech, 0, 10, 0.9),
    found(:beep, 10, 12, 0.8),
    found(:speech, 12, 20, 0.5),
    found(:speech, 20, 30, 0.9),
  ])
  expect outline(first) == "speech 0..10 (0.9), beep 10..12 (0.8), speech 12..30 (0.9)"

  second =
    settle(rules, first.spans.map(span => found(span.kind, span.start, span.end, span.confidence)))
  expect outline(second) == "speech 0..30 (0.9) gap 10..12"
  expect second.explain(1)
    == "dropped: lost 10..12 to speech 0..30, which it was inside (the table has no rule for that)"
}

test "a join that was called off goes ahead once the span has a kind that can hold the words" {
  kinds: List<Kind<Label>> = [
    Kind { name: :host, priority: 3 },
    Kind { name: :word, priority: 2 },
    Kind { name: :intro, priority: 1 },
    Kind { name: :speech },
  ]

  show = Table.new(kinds, [
    :containing(:speech, :word, :nest),
    :containing(:host, :word, :nest),
    :joining(:speech, :speech, 2),
    :joining(:intro, :speech, 2),
    :joining(:host, :speech, 2),
    :joining(:host, :intro, 2),
  ])

  size = each(3, 500)
  words = List.filled_by(size, at => found(:word, 10 * at + 2, 10 * at + 8))
  speech = List.filled_by(size, at => found(:speech, 10 * at, 10 * at + 10))
  ends = [found(:host, 10 * size, 10 * size + 10), found(:intro, -10, 0)]
  settled = show.settle(words + ends + speech)
  expect settled.roots == [0] and outline(settled).starts_with("host -10..{10 * size + 10} [")
  expect settled.spans[0].children.size == size
  expect settled.fates[..size + 1].all(fate => fate.outcome == :kept)
  expect settled.fates[size + 1..].all(fate => fate.outcome == :merged)
}

test "if one join is called off, the other neighbor is tried" {
  settled = settle(
    [:joining(:speech, :speech, 2)],
    [
      found(:speech, 0, 10, 0.9),
      found(:beep, 10, 12),
      found(:speech, 12, 20, 0.5),
      found(:speech, 21, 30, 0.8),
    ],
  )

  expect outline(settled) == "speech 0..10 (0.9), beep 10..12, speech 12..30 (0.8) gap 20..21"
  expect settled.fates.all(fate => fate.losses.is_empty())
}

test "if a join is called off, no farther survivor on that side is tried" {
  rules: List<Rule<Label>> = [
    :containing(:speech, :word, :nest),
    :containing(:speech, :intro, :nest),
    :joining(:speech, :speech, 10),
  ]

  candidates = [
    found(:word, 2, 8),
    found(:word, 22, 28),
    found(:intro, 12, 18),
    found(:speech, 0, 10, 0.9),
    found(:speech, 20, 30, 0.8),
  ]

  strong = Kind { name: Label.word, priority: 1 }
  apart = settle(rules + [:joining(:intro, :speech, 10)], candidates, strong)
  expect outline(apart)
    == "speech 0..10 (0.9) [word 2..8], intro 12..18, speech 20..30 (0.8) [word 22..28]"
  expect apart.fates.all(fate => fate.outcome == :kept)
  expect outline(settle(rules, candidates, strong))
    == "speech 0..30 (0.9) gap 10..20 [word 2..8, intro 12..18, word 22..28]"
}

test "a span tries to join even if it didn't grow, and no other span does" {
  rules: List<Rule<Label>> = [
    :containing(:sentence, :name, :nest),
    :crossing(:sentence, :sentence, :merge),
    :joining(:name, :name, 1),
  ]

  candidates = [
    found(:sentence, 0, 10),
    found(:sentence, 11, 30),
    found(:name, 6, 10, 0.9),
    found(:name, 11, 14, 0.8),
    found(:sentence, 5, 15, 0.5),
  ]

  expect outline(settle(rules, candidates))
    == "sentence 0..30 [name 6..10 (0.9), name 11..14 (0.8)]"
  expect outline(settle(rules, candidates[..] + [found(:name, 7, 9, 0.1)]))
    == "sentence 0..30 [name 6..14 (0.9) gap 10..11]"
}
