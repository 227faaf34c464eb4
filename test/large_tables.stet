// Checks that a call isn't slowed by the kinds that it doesn't use, or by their rules.
import overlaps { Action, Candidate, Kind, Rule, Table }
import random
import ./support/answers { expect_equal }
import ./support/timing { expect_within }

// Any kind that contains another nests, and any two that cross trim.
fn tagger(kind_count: Size) -> Table<Text> {
  names = List.filled_by(kind_count, at => "kind{at}")
  var rules = List<Rule<Text>>()
  for at, a in names {
    for b in names { rules.push(:containing(a, b, :nest)) }
    for b in names[at..] { rules.push(:crossing(a, b, :trim)) }
  }

  Table.new(names.map(name => Kind { name }), rules)
}

fn settle_sentences(rules: Table<Text>) {
  for call in 0..50_000 {
    at = call * 100
    settled = rules.settle([
      Candidate { start: at, end: at + 20, kind: "kind0" },
      Candidate { start: at + 5, end: at + 10, kind: "kind1" },
      Candidate { start: at + 15, end: at + 30, kind: "kind2" },
    ])

    spans = settled.spans.map(span => (span.kind, span.start - at, span.end - at, span.parent))
    losses = settled.fates[2].losses.map(
      loss => (loss.start - at, loss.end - at, loss.winner.span, loss.reason)
    )
    expect_equal("spans", spans, [
      ("kind0", 0, 20, none),
      ("kind1", 5, 10, 0),
      ("kind2", 20, 30, none),
    ])
    expect_equal("losses", losses, [(15, 20, 0, :trim_rule)])
  }
}

// Returns a rule of each sort for two kinds, each with so many chances in four.
fn draw_rules(edit rng: random.Rng, a: Int, b: Int, chances: [Int; 3]) -> List<Rule<Int>> {
  var rules = List<Rule<Int>>()
  if rng.below(4) < chances[0] { rules.push(:crossing(a, b, Action.all[rng.below(3)])) }
  if rng.below(4) < chances[1] { rules.push(:containing(a, b, Action.all[rng.below(4)])) }
  if rng.below(4) < chances[2] {
    rules.push(:joining(a, b, [0, 3, Int.max_value()][rng.below(3)]))
  }

  rules
}

fn numbered_table(kind_count: Size, rules: [Rule<Int>]) -> Table<Int> {
  Table.new(List.filled_by(kind_count, name => Kind { name: Int(name) }), rules)
}

// Draws a table and a call, and then pads the table with kinds that have rules with the used ones.
fn try_padding(seed: Size) {
  var rng = random.new(u64(seed))
  used = 1 + rng.below(12)
  all = 3_000
  var rules = List<Rule<Int>>(), padding = List<Rule<Int>>()
  used_chances = [rng.below(5), rng.below(5), rng.below(5)]
  padding_chances = [rng.below(5), rng.below(5), rng.below(5)]
  for a in 0..used {
    for b in a..used { rules.append(draw_rules(edit rng, a, b, used_chances)) }
    for b in used..all { padding.append(draw_rules(edit rng, a, b, padding_chances)) }
  }

  size = [0, 3, 30, 3_000][seed % 4]
  candidates = List.filled_by(size, _ => {
    start = rng.below(size * 10)
    Candidate {
      start,
      end: start + 1 + rng.below(15),
      kind: Int(rng.below(used)),
      confidence: rng.float(),
    }
  })

  (small, large) = (numbered_table(used, rules), numbered_table(all, rules + padding))
  is_same = small.settle(candidates) == large.settle(candidates)
  expect_equal("padded table {seed} gives the same answer", is_same, true)
  expect_within(
    3,
    "padded table {seed}",
    () => settle_often(small, candidates),
    () => settle_often(large, candidates),
  )
}

fn settle_often(rules: Table<Int>, candidates: [Candidate<Int>]) {
  for _ in 0..200_000 / (1 + 5 * candidates.size) {
    expect_equal("fates", rules.settle(candidates).fates.size, candidates.size)
  }
}

fn main() {
  (small, large) = (tagger(3), tagger(1_000))
  expect_within(3, "many short calls", () => settle_sentences(small), () => settle_sentences(large))
  for seed in 0..32 { try_padding(seed) }
}
