// The rules in NOTES.md, each tried on many random worlds.
import overlaps { Candidate, Gap, Kind, Settlement, Span }
import random
import ./worlds { World, random_worlds, worlds_of_each_sort }

// With joins, two spans seldom share an extent, so it takes this many to meet that often.
const world_count = 5_000

fn worlds_with_slivers() -> List<World> {
  random_worlds(world_count, has_joins: each(false, true), has_slivers: true)
}

fn covers(outer: Span<Int>, inner: Span<Int>) -> Bool {
  outer.start <= inner.start and inner.end <= outer.end
}

fn is_under(spans: [Span<Int>], at: Size, ancestor: Size) -> Bool {
  spans[at].parent is some(parent) and (parent == ancestor or is_under(spans, parent, ancestor))
}

test "survivors are separate, or nested as the table allows and as the forest shows" {
  for world in worlds_of_each_sort(world_count) {
    settled = world.settled()
    spans = settled.spans
    for j, later in spans {
      expect later.start < later.end
      for i, earlier in spans[..j] {
        if is_under(spans, j, i) {
          expect covers(earlier, later)
          expect world.rules.has(:containing(earlier.kind, later.kind, :nest))
        } else {
          expect earlier.end <= later.start
        }
      }
    }

    everyone = List.filled_by(spans.size, at => Size(at))
    expect settled.roots == everyone.filter(at => spans[at].parent is none)
    for i, span in spans {
      expect span.children == everyone.filter(at => spans[at].parent == i)
    }
  }
}

test "leaving out dropped candidates changes nothing else" {
  for seed, world in worlds_of_each_sort(world_count) {
    settled = world.settled()
    var rng = random.new(u64(seed))
    staying = List
      .filled_by(world.candidates.size, at => at)
      .filter(at => settled.fates[at].outcome != :dropped or rng.below(3) == 0)
    again = World { ..world, candidates: staying.map(at => world.candidates[at]) }.settled()
    expect again.spans == settled.spans
    expect again.fates == staying.map(at => settled.fates[at])
  }
}

test "an indivisible candidate is all in one span, or is dropped" {
  for world in worlds_of_each_sort(world_count) {
    settled = world.settled()
    for at, candidate in world.candidates {
      fate = settled.fates[at]
      if not world.kinds[candidate.kind].is_indivisible or fate.outcome == :dropped { continue }
      expect fate.spans.size == 1 and fate.losses.is_empty()
      span = settled.spans[fate.spans[0]]
      expect span.start <= candidate.start and candidate.end <= span.end
    }
  }
}

test "the order of the candidates and of the rules doesn't matter" {
  for seed, world in worlds_of_each_sort(world_count) {
    settled = world.settled()
    var order = List.filled_by(world.candidates.size, at => at), rng = random.new(u64(seed))
    rng.shuffle(edit order)
    candidates = order.map(at => world.candidates[at])
    again = World { ..world, candidates, rules: world.rules.reversed() }.settled()
    expect again.spans == settled.spans and again.roots == settled.roots
    expect again.fates == order.map(at => settled.fates[at])
  }
}

fn strength(world: World, kind: Int, confidence: F64) -> (Int, F64) {
  (world.kinds[kind].priority, confidence)
}

test "every position of a candidate survives, or is lost once to a span that's no weaker" {
  for world in worlds_of_each_sort(world_count) {
    settled = world.settled()
    for at, Candidate { start, end, kind, confidence } in world.candidates {
      fate = settled.fates[at]
      for position in start..end {
        times_lost = fate.losses.count(loss => loss.start <= position < loss.end)
        is_held = fate.spans.any(i => settled.spans[i].start <= position < settled.spans[i].end)
        expect times_lost == 1 or (times_lost == 0 and is_held)
      }

      for loss in fate.losses {
        winner = settled.spans[loss.winner.span]
        expect start <= loss.start < loss.end <= end
        if loss.reason is :too_short {
          expect loss.winner.start == loss.end or loss.winner.end == loss.start
          expect winner.start <= loss.winner.start and loss.winner.end <= winner.end
        } else {
          expect winner.start < loss.end and loss.start < winner.end
        }

        expect strength(world, winner.kind, winner.confidence) >= strength(world, kind, confidence)
      }
    }
  }
}

test "without join rules, a span covers nothing but what its candidates found and didn't lose" {
  for world in random_worlds(world_count, has_joins: false, has_slivers: each(false, true)) {
    settled = world.settled()
    for i, span in settled.spans {
      for position in span.start..span.end {
        expect any at, candidate in world.candidates {
          settled.fates[at].spans.has(i)
            and candidate.start <= position < candidate.end
            and not settled.fates[at].losses.any(loss => loss.start <= position < loss.end)
        }
      }
    }
  }
}

// Goes through a span one position at a time.
fn plain_gaps(world: World, settled: Settlement<Int>, span: Size) -> List<Gap> {
  var gaps = List<Gap>()
  for position in settled.spans[span].start..settled.spans[span].end {
    is_supplied = settled.sources[span].any(at => {
      world.candidates[at].start <= position < world.candidates[at].end
        and not settled.fates[at].losses.any(loss => loss.start <= position < loss.end)
    })

    if is_supplied { continue }
    start = if gaps.last()?.end == position { gaps.remove(gaps.size - 1).start } else { position }
    gaps.push(Gap { start, end: position + 1 })
  }

  gaps
}

test "a span's gaps are what no source supplied, and a join rule between its sources allows each" {
  has_joins = each(false, true)
  var gap_count = 0
  for world in random_worlds(world_count, has_joins, has_slivers: each(false, true)) {
    settled = world.settled()
    for i, span in settled.spans {
      expect span.gaps == plain_gaps(world, settled, i)
      kinds = settled.sources[i].map(at => world.candidates[at].kind)
      for gap in span.gaps {
        gap_count += 1
        expect span.start < gap.start and gap.end < span.end
        expect kinds.any(a => {
          kinds.any(b => world.greatest_gap(a, b) is some(most) and gap.end - gap.start <= most)
        })
      }
    }
  }

  expect if has_joins { gap_count > 1_000 } else { gap_count == 0 }
}

test "no piece that survives a trim is shorter than its kind's least length" {
  for world in worlds_with_slivers() {
    for at, fate in world.settled().fates {
      if fate.losses.is_empty() { continue }
      Candidate { start, end, kind, .. } = world.candidates[at]
      starts = [start] + fate.losses.map(loss => loss.end)
      ends = fate.losses.map(loss => loss.start) + [end]
      for i, from in starts {
        expect from == ends[i] or ends[i] - from >= world.kinds[kind].least_length
      }
    }
  }
}

test "only a whole piece that a trim left short is lost as too short, and no short one otherwise" {
  for world in worlds_with_slivers() {
    for at, fate in world.settled().fates {
      Candidate { start, end, kind, .. } = world.candidates[at]
      trims = fate.losses.filter(loss => loss.reason is :trim_rule)
      for loss in fate.losses.filter(loss => loss.reason is not :trim_rule) {
        is_short = loss.end - loss.start < world.kinds[kind].least_length
        expect (loss.reason is :too_short) == (is_short and not trims.is_empty())
        expect loss.start == start or trims.any(trim => trim.end == loss.start)
        expect loss.end == end or trims.any(trim => trim.start == loss.end)
      }
    }
  }
}

test "least lengths change nothing for the candidates that are stronger than every sliver's" {
  for world in worlds_with_slivers() {
    fates = world.settled().fates
    with_slivers = List
      .filled_by(fates.size, at => at)
      .filter(at => fates[at].losses.any(loss => loss.reason is :too_short))
    candidates = world.candidates.filter(candidate => {
      with_slivers.all(at => world.rank(candidate) < world.rank(world.candidates[at]))
    })

    kinds = world.kinds.map(kind => Kind { ..kind, least_length: 0 })
    expect World { ..world, candidates }.settled() == World { ..world, kinds, candidates }.settled()
  }
}

test "the random worlds reach every outcome and every reason" {
  has_joins = each(false, true)
  has_slivers = each(false, true)
  fates =
    random_worlds(world_count, has_joins, has_slivers).flat_map(world => world.settled().fates)
  for outcome in overlaps.Outcome.all { expect fates.count(fate => fate.outcome == outcome) > 100 }

  reasons = fates.flat_map(fate => fate.losses.map(loss => loss.reason))
  expect reasons.count(reason => reason is :merge_blocked_by(_)) > 100
  others: List<overlaps.Reason<Int>> = [
    :no_rule,
    :drop_rule,
    :trim_rule,
    :indivisible,
    :cannot_nest,
  ]
  for wanted in others { expect reasons.count(reason => reason == wanted) > 100 }
  slivers = reasons.count(reason => reason is :too_short)
  expect if has_slivers { slivers > 1_000 } else { slivers == 0 }
}
