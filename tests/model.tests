// A slow, plain version of settling, which looks at every survivor at every step. It calls nothing
// of the package's.
import overlaps { Action, Candidate, Outcome }
import ./worlds { World, random_world }

// A survivor, with the candidates that are in it. The first of those leads it.
data Plain { start: Int, end: Int, kind: Int, confidence: F64, members: List<Candidate<Int>> }

fn containing_rule(world: World, outer: Int, inner: Int) -> Action? {
  Action.all.first_where(action => world.rules.has(:containing(outer, inner, action)))
}

// Counts the kinds from which a chain of one-way nesting rules leads to this one.
fn depth(world: World, kind: Int) -> Int {
  var above = Set.of([kind])
  for _ in world.kinds {
    for outer in 0..world.kinds.size {
      holds_one = above.any(inner => {
        containing_rule(world, outer, inner) == :nest
          and containing_rule(world, inner, outer) != :nest
      })

      if holds_one { above.add(outer) }
    }
  }

  above.size
}

// Spans that are apart get along as well as those that nest.
fn action_between(world: World, a: Plain, b: Plain) -> Action {
  if a.end <= b.start or b.end <= a.start { return :nest }
  if a.start == b.start and a.end == b.end {
    is_a_outer = (depth(world, a.kind), a.kind) < (depth(world, b.kind), b.kind)
    (outer, inner) = if is_a_outer { (a.kind, b.kind) } else { (b.kind, a.kind) }
    if outer != inner and containing_rule(world, outer, inner) == :nest { return :nest }
    both = [containing_rule(world, outer, inner), containing_rule(world, inner, outer)]
    return if both.has(:merge) { :merge } else if both.has(:trim) { :trim } else { :drop }
  }

  if a.start <= b.start and b.end <= a.end {
    return containing_rule(world, a.kind, b.kind) else :drop
  }

  if b.start <= a.start and a.end <= b.end {
    return containing_rule(world, b.kind, a.kind) else :drop
  }

  Action.all.first_where(action => {
    world.rules.has(:crossing(a.kind, b.kind, action))
      or world.rules.has(:crossing(b.kind, a.kind, action))
  }) else :drop
}

// The survivors are from the strongest to the weakest. Returns how many positions the piece lost.
fn place(world: World, edit survivors: List<Plain>, piece: Plain) -> Int {
  if survivors.any(rival => action_between(world, piece, rival) == :drop) {
    return piece.end - piece.start
  }

  trimmers = survivors.filter(rival => action_between(world, piece, rival) == :trim)
  if trimmers.is_empty() {
    survivors = after_merging(world, survivors + [piece]) else return piece.end - piece.start
    return 0
  }

  if world.kinds[piece.kind].is_indivisible { return piece.end - piece.start }
  var lost = 0, start = piece.start
  for position in piece.start..=piece.end {
    is_taken = trimmers.any(rival => rival.start <= position < rival.end)
    if position < piece.end and not is_taken { continue }
    if position < piece.end { lost += 1 }
    if start < position {
      lost += place(world, edit survivors, Plain { ..piece, start, end: position })
    }

    start = position + 1
  }

  lost
}

// Merges the last span with all that it can. Returns none if it then clashes with another.
fn after_merging(world: World, take spans: List<Plain>) -> List<Plain>? {
  var lead = spans.size - 1, others = List.filled_by(lead, at => Int(at))
  loop {
    var joiners = others.filter(at => action_between(world, spans[lead], spans[at]) == :merge)
    if joiners.is_empty() { break }
    if joiners[0] < lead { joiners.truncate(1) }
    for joiner in joiners {
      follower = copy spans[max(lead, joiner)]
      lead = min(lead, joiner)
      spans[lead].start = min(spans[lead].start, follower.start)
      spans[lead].end = max(spans[lead].end, follower.end)
      spans[lead].members.extend(follower.members)
    }

    others.retain(at => not joiners.has(at))
  }

  if others.any(at => action_between(world, spans[lead], spans[at]) != :nest) { return none }
  (others + [lead]).sorted().map(at => spans[at])
}

// Returns the survivors in reading order, and each candidate's outcome.
fn settle_plainly(world: World) -> (List<Plain>, List<Outcome>) {
  order = world.candidates.sorted_by(each => {
    (
      -world.kinds[each.kind].priority,
      -each.confidence,
      each.start - each.end,
      each.start,
      each.kind,
    )
  })

  var survivors = List<Plain>(), losers = List<Candidate<Int>>()
  for at, candidate in order {
    if order[..at].has(candidate) { continue }
    Candidate { start, end, kind, confidence } = candidate
    piece = Plain { start, end, kind, confidence, members: [candidate] }
    if place(world, edit survivors, piece) > 0 { losers.push(candidate) }
  }

  outcomes = world.candidates.map(candidate => {
    home = survivors.first_where(each => each.members.has(candidate)) else return Outcome.dropped
    if losers.has(candidate) {
      :trimmed
    } else if home.members[0] == candidate {
      :kept
    } else {
      :merged
    }
  })

  (
    survivors.sorted_by(each => (each.start, -each.end, depth(world, each.kind), each.kind)),
    outcomes,
  )
}

fn expect_agreement(world: World) {
  settled = world.settled()
  (survivors, outcomes) = settle_plainly(world)
  expect settled.spans.map(span => (span.start, span.end, span.kind, span.confidence))
    == survivors.map(span => (span.start, span.end, span.kind, span.confidence))
  expect settled.fates.map(fate => fate.outcome) == outcomes
  for at, candidate in world.candidates {
    homes =
      List.filled_by(survivors.size, i => Size(i)).filter(i => survivors[i].members.has(candidate))
    expect settled.fates[at].spans == homes
  }
}

test "settling agrees with the plain version on fixed worlds" {
  for seed in 0..5_000 { expect_agreement(random_world(seed)) }
}

test "settling agrees with the plain version on generated worlds" (seed: Size) {
  expect_agreement(random_world(seed))
}
