// Checks that fragments of many kinds join about as quickly as fragments of one.
import overlaps { Candidate, Kind, Rule, Table }
import random
import ./support/answers { expect_equal }
import ./support/timing { expect_within }

data Meeting { speakers: Int, rules: Table<Int>, candidates: List<Candidate<Int>> }

// Each speaker joins every speaker within 1.
fn long_meeting(speakers: Size) -> Meeting {
  var rules = List<Rule<Int>>()
  for a in 0..speakers {
    for b in 0..=a { rules.push(:joining(a, b, 1)) }
  }

  var rng = random.new(1)
  candidates = List.filled_by(1_000_000, at => {
    Candidate { start: 3 * at, end: 3 * at + 2, kind: Int(at % speakers), confidence: rng.float() }
  })

  kinds = List.filled_by(speakers, name => Kind { name: Int(name) })
  Meeting { speakers, rules: Table.new(kinds, rules), candidates }
}

fn Meeting.expect_one_span(self) {
  strongest = @candidates.max_by(each => each.confidence) else panic("nobody spoke")
  spans = @rules.settle(@candidates).spans
  expect_equal(
    "the spans of {@speakers} speakers",
    spans.map(span => (span.start, span.end, span.gaps.size, span.kind, span.confidence)),
    [(0, 2_999_999, 999_999, strongest.kind, strongest.confidence)],
  )
}

// The same seed gives the same meeting for any number of speakers, apart from who says what, and
// that some pairs of speakers join across more than the others do.
fn draw_meeting(seed: Size, speakers: Size) -> Meeting {
  var rng = random.new(u64(seed))
  unit = [1, 1_000, 1_000_000_000][rng.below(3)]
  gap = unit * [0, 2, 50, 1_000_000][rng.below(4)]
  has_words = rng.below(2) == 0
  order = rng.below(4)

  word = -1
  var candidates = List<Candidate<Int>>()
  for at in 0..20_000 {
    start = unit * 10 * at
    end = start + unit * (8 + rng.below(3))
    confidence = [1.0, F64(at), rng.float(), rng.float()][order]
    candidates.push(Candidate {
      start,
      end,
      kind: Int(rng.below(1_000_000) % speakers),
      confidence,
    })

    if has_words {
      candidates.push(Candidate { start, end: start + 5 * unit, kind: word })
    }
  }

  var rules = List<Rule<Int>>()
  for a in 0..speakers {
    rules.push(:containing(a, word, :nest))
    for b in 0..=a { rules.push(:joining(a, b, gap + rng.below(1 + gap))) }
  }

  kinds = List.filled_by(speakers, name => Kind { name: Int(name) })
  Meeting {
    speakers,
    rules: Table.new(kinds + [Kind { name: word, priority: 1 }], rules),
    candidates,
  }
}

fn Meeting.expect_no_loss(self) {
  losses = @rules.settle(@candidates).fates.sum(fate => fate.losses.size)
  expect_equal("the losses of {@speakers} speakers", losses, 0)
}

fn main() {
  (one, many) = (long_meeting(1), long_meeting(100))
  expect_within(2, "many speakers", () => one.expect_one_span(), () => many.expect_one_span())
  for seed in 0..16 {
    (alone, crowded) = (draw_meeting(seed, 1), draw_meeting(seed, 200))
    expect_within(6, "meeting {seed}", () => alone.expect_no_loss(), () => crowded.expect_no_loss())
  }
}
