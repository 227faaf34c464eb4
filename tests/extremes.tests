import overlaps { Candidate, Fate, Gap, Kind, Loss, Reason, Rival, Rule, Span, Table }
import ./helpers { found, highest, lowest, outline, table_with }
import ./worlds { World, random_world, worlds_of_each_sort }

test "spans can be trimmed and merged at both ends of Int's range" {
  settled = table_with([:containing(:sentence, :name, :trim), :crossing(:name, :name, :merge)])
    .settle([
      found(:sentence, lowest, highest),
      found(:name, lowest + 1, 5),
      found(:name, -5, highest - 1),
    ])

  expect outline(settled)
    == "sentence {lowest}..{lowest + 1}, name {lowest + 1}..{highest - 1}, "
      + "sentence {highest - 1}..{highest}"
}

test "confidences may be negative or infinite" {
  settled = table_with([]).settle([
    found(:name, 0, 5, -F64.infinity()),
    found(:name, 1, 6, -2.5),
    found(:name, 10, 15, F64.max_value()),
    found(:name, 11, 16, F64.infinity()),
  ])

  expect outline(settled) == "name 1..6 (-2.5), name 11..16 (Infinity)"
}

test "kinds may be named by text, and one table settles many sequences" {
  rules = Table<Text>.new([Kind { name: "speech" }], [:crossing("speech", "speech", :merge)])
  for start in [0, 2] {
    settled = rules.settle([
      Candidate { start, end: 5, kind: "speech" },
      Candidate { start: 4, end: 7, kind: "speech" },
    ])

    expect settled.explain(1) == "merged into speech {start}..7"
  }
}

// A world's positions are from -5 to 77, so the largest step takes them over most of Int's range.
fn stretched(position: Int, step: Int) -> Int { (position - 36) * step }

fn stretched_rival(rival: Rival<Int>, step: Int) -> Rival<Int> {
  Rival { ..rival, start: stretched(rival.start, step), end: stretched(rival.end, step) }
}

fn stretched_loss(loss: Loss<Int>, step: Int) -> Loss<Int> {
  reason: Reason<Int> = match loss.reason {
    :merge_blocked_by(blocker) => :merge_blocked_by(stretched_rival(blocker, step))
    else => loss.reason
  }

  (start, end) = (stretched(loss.start, step), stretched(loss.end, step))
  Loss { ..loss, start, end, winner: stretched_rival(loss.winner, step), reason }
}

fn stretched_rule(rule: Rule<Int>, step: Int) -> Rule<Int> {
  if rule is :joining(a, b, gap) { :joining(a, b, gap * step) } else { rule }
}

fn stretched_kind(kind: Kind<Int>, step: Int) -> Kind<Int> {
  Kind { ..kind, least_length: kind.least_length * step }
}

test "stretching the sequence changes nothing but the positions" {
  has_joins = each(false, true)
  has_slivers = each(false, true)
  for seed in 0..2_000 {
    step = (1 << (seed % 58)) + seed / 58
    world = random_world(seed, has_joins, has_slivers)
    candidates = world.candidates.map(each => {
      Candidate { ..each, start: stretched(each.start, step), end: stretched(each.end, step) }
    })

    small = world.settled()
    rules = world.rules.map(rule => stretched_rule(rule, step))
    kinds = world.kinds.map(kind => stretched_kind(kind, step))
    large = World { kinds, rules, candidates }.settled()
    expect large.roots == small.roots and large.sources == small.sources
    expect large.spans == small.spans.map(span => {
      gaps = span.gaps.map(gap => {
        Gap { start: stretched(gap.start, step), end: stretched(gap.end, step) }
      })

      Span { ..span, start: stretched(span.start, step), end: stretched(span.end, step), gaps }
    })

    expect large.fates == small.fates.map(fate => Fate {
      ..fate,
      losses: fate.losses.map(loss => stretched_loss(loss, step)),
    })
  }
}

// The proofs say nothing about a call that panics.
test "any positions and confidences are settled and explained" (
  seed: Size,
  step_bits: u8,
  found_at: List<(Int, Int, u8, F64)>,
) {
  world = random_world(seed, each(false, true), each(false, true))
  candidates = found_at.filter_map(((a, b, kind, confidence)) => {
    if a == b or confidence.is_nan() { return none }
    Candidate { start: min(a, b), end: max(a, b), kind: Int(kind) % world.kinds.size, confidence }
  })

  step = 1 << (step_bits % 60)
  kinds = world.kinds.map(kind => stretched_kind(kind, step))
  rules = world.rules.map(rule => stretched_rule(rule, step))
  settled = World { kinds, rules, candidates }.settled()
  for at in 0..candidates.size {
    expect settled.explain(at).starts_with(settled.fates[at].outcome.name)
  }
}
