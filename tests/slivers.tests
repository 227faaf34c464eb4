import overlaps { Fate, Kind, Rule, Table }
import ./helpers { Label, found, highest, lost, lowest, met, outline }

// A phone, speech, a quote and a link have priority 1. Only one kind has a least length.
fn table_with_least(kind: Label, least_length: Int, rules: [Rule<Label>]) -> Table<Label> {
  kinds = Label.all.map(name => Kind {
    name,
    priority: Int(name is :phone | :speech | :quote | :link),
    least_length: if name == kind { least_length } else { 0 },
  })

  Table.new(kinds, rules)
}

// Speech trims the music that contains it.
fn radio(least_length: Int, more: [Rule<Label>] = []) -> Table<Label> {
  table_with_least(:music, least_length, more + [:containing(:music, :speech, :trim)])
}

test "a candidate that's trimmed to a sliver is dropped" {
  trimming = table_with_least(:date, 4, [:crossing(:phone, :date, :trim)])
  settled = trimming.settle([found(:date, 0, 8), found(:phone, 3, 12)])
  expect outline(settled) == "phone 3..12"
  phone = met(:phone, 3, 12, 0)
  losses = [lost(0, 3, phone, :crosses, :too_short), lost(3, 8, phone, :crosses, :trim_rule)]
  expect settled.fates[0] == Fate { outcome: :dropped, spans: [], losses }
  expect settled.explain(0)
    == "dropped: lost 0..3 to phone 3..12, which it crossed "
      + "(the table says to trim, and that left this stretch too short to keep); "
      + "lost 3..8 to phone 3..12, which it crossed (the table says to trim)"

  longer = trimming.settle([found(:date, 0, 8), found(:phone, 4, 12)])
  expect outline(longer) == "date 0..4, phone 4..12"
  expect longer.fates[0].losses == [lost(4, 8, met(:phone, 4, 12, 1), :crosses, :trim_rule)]
}

test "a sliver names the winner before it, or else the one after it" {
  settled = radio(5).settle([
    found(:music, 0, 100),
    found(:speech, 2, 40),
    found(:speech, 43, 60),
    found(:speech, 70, 96),
  ])

  expect outline(settled) == "speech 2..40, speech 43..60, music 60..70, speech 70..96"
  losses = [
    lost(0, 2, met(:speech, 2, 40, 0), :around, :too_short),
    lost(2, 40, met(:speech, 2, 40, 0), :around, :trim_rule),
    lost(40, 43, met(:speech, 2, 40, 0), :around, :too_short),
    lost(43, 60, met(:speech, 43, 60, 1), :around, :trim_rule),
    lost(70, 96, met(:speech, 70, 96, 3), :around, :trim_rule),
    lost(96, 100, met(:speech, 70, 96, 3), :around, :too_short),
  ]
  expect settled.fates[0] == Fate { outcome: :trimmed, spans: [2], losses }
}

test "a candidate that no trim touches is never a sliver" {
  settled = radio(5, [:joining(:music, :music, 1)])
    .settle([found(:music, 0, 2), found(:music, 2, 4), found(:music, 10, 11)])
  expect outline(settled) == "music 0..4, music 10..11"
  expect settled.fates.all(fate => fate.losses.is_empty())
}

test "a sliver is measured by itself, and never joins" {
  candidates = [found(:music, 0, 20, 0.9), found(:music, 21, 60, 0.5), found(:speech, 24, 50)]
  settled = radio(5, [:joining(:music, :music, 1)]).settle(candidates)
  expect outline(settled) == "music 0..20 (0.9), speech 24..50, music 50..60 (0.5)"
  speech = met(:speech, 24, 50, 1)
  expect settled.fates[1].losses
    == [lost(21, 24, speech, :around, :too_short), lost(24, 50, speech, :around, :trim_rule)]

  joined = radio(3, [:joining(:music, :music, 1)]).settle(candidates)
  expect outline(joined) == "music 0..24 (0.9) gap 20..21, speech 24..50, music 50..60 (0.5)"
}

const notes: List<Rule<Label>> = [
  :containing(:quote, :link, :nest),
  :containing(:note, :quote, :nest),
  :containing(:note, :link, :trim),
  :crossing(:note, :quote, :trim),
]

test "a second trim may leave a sliver" {
  settled = table_with_least(:note, 5, notes)
    .settle([found(:quote, 10, 30), found(:link, 15, 20), found(:note, 7, 40)])
  expect outline(settled) == "quote 10..30 [link 15..20], note 30..40"
  quote = met(:quote, 10, 30, 0)
  expect settled.fates[2].losses == [
    lost(7, 10, quote, :crosses, :too_short),
    lost(10, 15, quote, :crosses, :trim_rule),
    lost(15, 20, met(:link, 15, 20, 1), :around, :trim_rule),
    lost(20, 30, quote, :crosses, :trim_rule),
  ]
}

test "a least length may be the highest position" {
  both = radio(highest).settle([found(:music, lowest, highest), found(:speech, -1, 0)])
  expect outline(both) == "music {lowest}..-1, speech -1..0, music 0..{highest}"

  left = radio(highest).settle([found(:music, lowest, highest), found(:speech, 1, 2)])
  expect outline(left) == "music {lowest}..1, speech 1..2"
  expect left.fates[0].losses[1..] == [lost(2, highest, met(:speech, 1, 2, 1), :around, :too_short)]
}

test "a sliver is too short even if another rule would have trimmed or dropped it" {
  rules = if each(true, false) { notes[..] } else { notes[..3] }
  settled = table_with_least(:note, 9, rules)
    .settle([found(:quote, 10, 30), found(:link, 15, 20), found(:note, 7, 40)])
  expect settled.fates[2].losses[0] == lost(7, 15, met(:link, 15, 20, 1), :around, :too_short)
}

test "a sliver never merges" {
  settled = radio(5, [:crossing(:music, :music, :merge)])
    .settle([found(:music, 0, 20, 0.9), found(:music, 19, 60, 0.5), found(:speech, 23, 50)])
  expect outline(settled) == "music 0..20 (0.9), speech 23..50, music 50..60 (0.5)"
  expect settled.fates[1].losses[0] == lost(19, 23, met(:speech, 23, 50, 1), :around, :too_short)
}

test "a sliver knocks out nothing, whether or not the rest of its candidate survives" {
  end = each(12, 20)
  candidates = [found(:music, 0, end), found(:speech, 3, 12), found(:jingle, 0, 2, 0.5)]
  expect radio(0).settle(candidates).fates[2].outcome == :dropped
  expect radio(5).settle(candidates).fates[2].outcome == :kept
}

test "a sliver calls off no join, whether or not the rest of its candidate survives" {
  rules: List<Rule<Label>> = [:joining(:jingle, :speech, 2)]
  candidates = [found(:jingle, 0, 2, 0.5), found(:music, 2, each(8, 20)), found(:speech, 4, 8)]
  expect radio(0, rules).settle(candidates).fates[0].outcome == :kept
  expect radio(5, rules).settle(candidates).fates[0].outcome == :merged
}
