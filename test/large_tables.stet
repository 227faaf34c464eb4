// Checks that a call isn't slowed by the kinds that it doesn't use, or by their rules.
import overlaps { Candidate, Kind, Rule, Table }
import ./support/timing { expect_within }

data WrongAnswer { call: Int }

// Any kind that contains another nests, and any two that cross trim.
fn tagger(kind_count: Size) -> Table<Text> {
  names = List.filled_by(kind_count, at => "kind{at}")
  var rules = List<Rule<Text>>()
  for at, a in names {
    for b in names { rules.push(:containing(a, b, :nest)) }
    for b in names[at..] { rules.push(:crossing(a, b, :trim)) }
  }

  Table.new(names.map(name => Kind { name }), rules)
}

fn settle_sentences(rules: Table<Text>) {
  for call in 0..50_000 {
    at = call * 100
    settled = rules.settle([
      Candidate { start: at, end: at + 20, kind: "kind0" },
      Candidate { start: at + 5, end: at + 10, kind: "kind1" },
      Candidate { start: at + 15, end: at + 30, kind: "kind2" },
    ])

    spans = settled.spans.map(span => (span.kind, span.start - at, span.end - at, span.parent))
    losses = settled.fates[2].losses.map(
      loss => (loss.start - at, loss.end - at, loss.winner.span, loss.reason)
    )
    if spans != [("kind0", 0, 20, none), ("kind1", 5, 10, 0), ("kind2", 20, 30, none)]
        or losses != [(15, 20, 0, :trim_rule)] {
      fail WrongAnswer { call }
    }
  }
}

fn main() {
  (small, large) = (tagger(3), tagger(1_000))
  expect_within(3, "many short calls", () => settle_sentences(small), () => settle_sentences(large))
}
