import overlaps { Candidate, Kind, Table }
import ./helpers { found, outline, table_with }

const lowest = Int.min_value()
const highest = Int.max_value()

test "spans can be trimmed and merged at both ends of Int's range" {
  settled = table_with([:containing(:sentence, :name, :trim), :crossing(:name, :name, :merge)])
    .settle([
      found(:sentence, lowest, highest),
      found(:name, lowest + 1, 5),
      found(:name, -5, highest - 1),
    ])

  expect outline(settled)
    == "sentence {lowest}..{lowest + 1}, name {lowest + 1}..{highest - 1}, "
      + "sentence {highest - 1}..{highest}"
}

test "confidences may be negative or infinite" {
  settled = table_with([]).settle([
    found(:name, 0, 5, -F64.infinity()),
    found(:name, 1, 6, -2.5),
    found(:name, 10, 15, F64.max_value()),
    found(:name, 11, 16, F64.infinity()),
  ])

  expect outline(settled) == "name 1..6, name 11..16"
}

test "kinds may be named by text, and one table settles many sequences" {
  rules = Table<Text>.new([Kind { name: "speech" }], [:crossing("speech", "speech", :merge)])
  for start in [0, 2] {
    settled = rules.settle([
      Candidate { start, end: 5, kind: "speech" },
      Candidate { start: 4, end: 7, kind: "speech" },
    ])

    expect settled.explain(1) == "merged into speech {start}..7"
  }
}
