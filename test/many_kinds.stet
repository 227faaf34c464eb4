// Checks that fragments of many kinds join about as quickly as fragments of one.
import overlaps { Candidate, Kind, Rule, Table }
import random
import ./support/timing { expect_within }

data WrongAnswer { kinds: Int }

data Meeting { speakers: Int, rules: Table<Int>, candidates: List<Candidate<Int>> }

// Each speaker joins every speaker within 1.
fn long_meeting(speakers: Size) -> Meeting {
  var rules = List<Rule<Int>>()
  for a in 0..speakers {
    for b in 0..=a { rules.push(:joining(a, b, 1)) }
  }

  var rng = random.new(1)
  candidates = List.filled_by(1_000_000, at => {
    Candidate { start: 3 * at, end: 3 * at + 2, kind: Int(at % speakers), confidence: rng.float() }
  })

  kinds = List.filled_by(speakers, name => Kind { name: Int(name) })
  Meeting { speakers, rules: Table.new(kinds, rules), candidates }
}

fn Meeting.expect_one_span(self) {
  strongest = @candidates.max_by(each => each.confidence) else panic("nobody spoke")
  is_right = @rules.settle(@candidates).spans is [span]
    and (span.start, span.end, span.gaps.size) == (0, 2_999_999, 999_999)
    and (span.kind, span.confidence) == (strongest.kind, strongest.confidence)
  if not is_right { fail WrongAnswer { kinds: @speakers } }
}

fn main() {
  (one, many) = (long_meeting(1), long_meeting(100))
  expect_within(2, "many speakers", () => one.expect_one_span(), () => many.expect_one_span())
}
