// A slow, plain version of settling, which looks at every survivor at every step. It calls nothing
// of the package's.
import overlaps { Action, Candidate, Fate, Loss, Outcome, Overlap, Reason, Rival }
import ./worlds { World, crowded_world, random_world, world_of_many_kinds, worlds_of_each_sort }

// What's left of a candidate from this start on.
data Piece { candidate: Candidate<Int>, start: Int }

// A survivor, with the pieces that are in it. The first of those leads it.
data Plain { start: Int, end: Int, kind: Int, confidence: F64, pieces: List<Piece> }

// A loss that has a copy of each span that it names.
data Defeat { start: Int, end: Int, winner: Plain, overlap: Overlap, cause: Cause }
type Cause = rule(Reason<Int>) | blocked_by(Plain)

fn containing_rule(world: World, outer: Int, inner: Int) -> Action? {
  Action.all.first_where(action => world.rules.has(:containing(outer, inner, action)))
    else world.greatest_gap(outer, inner).map(_ => Action.merge)
}

// Counts the kinds from which a chain of one-way nesting rules leads to this one.
fn depth(world: World, kind: Int) -> Int {
  var above = Set.of([kind])
  for _ in world.kinds {
    for outer in 0..world.kinds.size {
      holds_one = above.any(inner => {
        containing_rule(world, outer, inner) == :nest
          and containing_rule(world, inner, outer) != :nest
      })

      if holds_one { above.add(outer) }
    }
  }

  above.size
}

// Spans that are apart get along as well as those that nest.
fn action_between(world: World, a: Plain, b: Plain) -> Action? {
  if a.end <= b.start or b.end <= a.start { return :nest }
  if a.start == b.start and a.end == b.end {
    is_a_outer = (depth(world, a.kind), a.kind) < (depth(world, b.kind), b.kind)
    (outer, inner) = if is_a_outer { (a.kind, b.kind) } else { (b.kind, a.kind) }
    if outer != inner and containing_rule(world, outer, inner) == :nest { return :nest }
    both = [containing_rule(world, outer, inner), containing_rule(world, inner, outer)]
    return [Action.merge, :trim, :drop].first_where(action => both.has(action))
  }

  if a.start <= b.start and b.end <= a.end { return containing_rule(world, a.kind, b.kind) }

  if b.start <= a.start and a.end <= b.end { return containing_rule(world, b.kind, a.kind) }

  Action.all.first_where(action => {
    world.rules.has(:crossing(a.kind, b.kind, action))
      or world.rules.has(:crossing(b.kind, a.kind, action))
  }) else world.greatest_gap(a.kind, b.kind).map(_ => Action.merge)
}

// Of spans that overlap, the outermost has the lowest key.
fn reading_key(world: World, span: Plain) -> (Int, Int, Int, Int) {
  (span.start, -span.end, depth(world, span.kind), span.kind)
}

fn defeat(loser: Plain, winner: Plain, take cause: Cause) -> Defeat {
  overlap: Overlap = if loser.start == winner.start and loser.end == winner.end {
    :same
  } else if winner.start <= loser.start and loser.end <= winner.end {
    :inside
  } else if loser.start <= winner.start and winner.end <= loser.end {
    :around
  } else {
    :crosses
  }

  Defeat { start: loser.start, end: loser.end, winner, overlap, cause }
}

// The survivors are from the strongest to the weakest. Returns the losses from left to right.
fn place(
  world: World,
  edit survivors: List<Plain>,
  candidate: Candidate<Int>,
  start: Int,
  end: Int,
) -> List<Defeat> {
  Candidate { kind, confidence, .. } = candidate
  piece = Plain { start, end, kind, confidence, pieces: [Piece { candidate, start }] }
  for rival in survivors {
    action = action_between(world, piece, rival) else {
      has_rule = piece.start == rival.start
        and piece.end == rival.end
        and (containing_rule(world, kind, rival.kind) else containing_rule(world, rival.kind, kind))
          is not none
      return [defeat(piece, rival, :rule(if has_rule { :cannot_nest } else { :no_rule }))]
    }

    if action == :drop { return [defeat(piece, rival, :rule(:drop_rule))] }
    if action == :trim and world.kinds[kind].is_indivisible {
      return [defeat(piece, rival, :rule(:indivisible))]
    }
  }

  trimmers = survivors.filter(rival => action_between(world, piece, rival) == :trim)
  if trimmers.is_empty() {
    blocker = merge_in(world, edit survivors, piece) else {
      while join_once(world, edit survivors, piece.pieces[0]) {}
      return []
    }

    hosts = survivors.filter(rival => action_between(world, piece, rival) == :merge)
    return [defeat(piece, hosts[0], :blocked_by(blocker))]
  }

  var defeats = List<Defeat>(), at = start
  while at < end {
    from = at
    if taker_of(world, trimmers, from) is some(winner) {
      at = min(winner.end, end)
      defeats.push(Defeat { ..defeat(piece, winner, :rule(:trim_rule)), start: from, end: at })
    } else {
      while at < end and not trimmers.any(rival => rival.start == at) { at += 1 }
      if at - from >= world.kinds[kind].least_length {
        defeats.append(place(world, edit survivors, candidate, from, at))
        continue
      }

      beside = if from > start { from - 1 } else { at }
      winner = taker_of(world, trimmers, beside) else panic("nothing was trimmed beside it")
      defeats.push(Defeat { ..defeat(piece, winner, :rule(:too_short)), start: from, end: at })
    }
  }

  defeats
}

// Returns the outermost of the trimmers that have a position.
fn taker_of(world: World, trimmers: [Plain], position: Int) -> Plain? {
  trimmers
    .filter(rival => rival.start <= position < rival.end)
    .min_by(rival => reading_key(world, rival))
}

// Adds a piece, and merges it with all that it can. If it would then clash with others, this
// changes nothing and returns the strongest of those.
fn merge_in(world: World, edit survivors: List<Plain>, piece: Plain) -> Plain? {
  var spans = survivors + [piece]
  if grow(world, edit spans, survivors.size) is some(blocker) { return blocker }
  survivors = spans
  none
}

// Joins the span that has this piece with one of its neighbors, if it can.
fn join_once(world: World, edit survivors: List<Plain>, piece: Piece) -> Bool {
  home = survivors.find_where(each => each.pieces.has(piece)) else panic("it has gone")
  span = survivors[home]
  left = neighbor(world, survivors, span, other => span.start - other.end)
  right = neighbor(world, survivors, span, other => other.start - span.end)

  // The sort is stable, so the left comes first if they're equally strong.
  neighbors = [left, right].filter_map(at => at)
  for at in neighbors.sorted_by(at => world.rank(survivors[at].pieces[0].candidate)) {
    var spans = copy survivors
    follower = spans.remove(max(home, at))
    take_in(edit spans[min(home, at)], follower)
    if grow(world, edit spans, min(home, at)) is none {
      survivors = spans
      return true
    }
  }

  false
}

fn neighbor(world: World, survivors: [Plain], span: Plain, gap_to: fn(Plain) -> Int) -> Int? {
  List
    .filled_by(survivors.size, at => Int(at))
    .filter(at => {
      world.greatest_gap(span.kind, survivors[at].kind) is some(gap)
        and 0 <= gap_to(survivors[at]) <= gap
    })
    .min_by(at => (gap_to(survivors[at]), reading_key(world, survivors[at])))
}

fn take_in(edit lead: Plain, follower: Plain) {
  lead.start = min(lead.start, follower.start)
  lead.end = max(lead.end, follower.end)
  lead.pieces.extend(follower.pieces)
}

// Merges one of the spans with all that it can. If it then clashes with others, this returns the
// strongest of those, and the spans are of no more use.
fn grow(world: World, edit spans: List<Plain>, first: Int) -> Plain? {
  var lead = first, others = List.filled_by(spans.size, at => Int(at)).filter(at => at != first)
  loop {
    var mergeable = others.filter(at => action_between(world, spans[lead], spans[at]) == :merge)
    if mergeable.is_empty() { break }
    if mergeable[0] < lead { mergeable.truncate(1) }
    for other in mergeable {
      follower = copy spans[max(lead, other)]
      lead = min(lead, other)
      take_in(edit spans[lead], follower)
    }

    others.retain(at => not mergeable.has(at))
  }

  blockers = others.filter(at => action_between(world, spans[lead], spans[at]) != :nest)
  if blockers.first() is some(at) { return spans[at] }
  spans = (others + [lead]).sorted().map(at => spans[at])
  none
}

// Returns the survivors in reading order, and each candidate's fate.
fn settle_plainly(world: World) -> (List<Plain>, List<Fate<Int>>) {
  order = world.candidates.sorted_by(each => world.rank(each))
  var survivors = List<Plain>(), defeats = List<(Candidate<Int>, Defeat)>()
  for at, candidate in order {
    if order[..at].has(candidate) { continue }
    for each in place(world, edit survivors, candidate, candidate.start, candidate.end) {
      defeats.push((candidate, each))
    }
  }

  survivors.sort_by(each => reading_key(world, each))
  fates = world.candidates.map(candidate => {
    losses = defeats.filter(each => each.0 == candidate).map(each => loss_of(survivors, each.1))
    fate_of(survivors, candidate, losses)
  })

  (survivors, fates)
}

fn rival_of(survivors: [Plain], met: Plain) -> Rival<Int> {
  span = survivors.find_where(each => each.pieces.has(met.pieces[0])) else panic("it has gone")
  Rival { start: met.start, end: met.end, kind: met.kind, span }
}

fn loss_of(survivors: [Plain], lost: Defeat) -> Loss<Int> {
  reason: Reason<Int> = match lost.cause {
    :rule(given) => given
    :blocked_by(blocker) => :merge_blocked_by(rival_of(survivors, blocker))
  }

  Loss {
    start: lost.start,
    end: lost.end,
    winner: rival_of(survivors, lost.winner),
    overlap: lost.overlap,
    reason,
  }
}

fn fate_of(
  survivors: [Plain],
  candidate: Candidate<Int>,
  take losses: List<Loss<Int>>,
) -> Fate<Int> {
  spans = List
    .filled_by(survivors.size, at => Size(at))
    .filter(at => survivors[at].pieces.any(piece => piece.candidate == candidate))
  outcome: Outcome = if spans.is_empty() {
    :dropped
  } else if losses.size > 0 {
    :trimmed
  } else if survivors[spans[0]].pieces[0].candidate == candidate {
    :kept
  } else {
    :merged
  }

  Fate { outcome, spans, losses }
}

fn expect_agreement(world: World) {
  settled = world.settled()
  (survivors, fates) = settle_plainly(world)
  expect settled.spans.map(span => (span.start, span.end, span.kind, span.confidence))
    == survivors.map(span => (span.start, span.end, span.kind, span.confidence))
  expect settled.fates.size == fates.size
  for at, fate in fates { expect settled.fates[at] == fate }
}

test "settling agrees with the plain version on fixed worlds" {
  for world in worlds_of_each_sort(5_000) { expect_agreement(world) }
}

test "settling agrees with the plain version on generated worlds" (seed: Size) {
  for has_joins in [false, true] {
    for has_slivers in [false, true] {
      expect_agreement(random_world(seed, has_joins, has_slivers))
    }
  }
}

test "settling agrees with the plain version where many kinds join" {
  set_time_limit(120s)
  first = 10 * each(0..8)
  for seed in first..first + 10 { expect_agreement(world_of_many_kinds(seed)) }
}

test "settling agrees with the plain version in crowds" {
  set_time_limit(120s)
  first = 50 * each(0..8)
  for seed in first..first + 50 { expect_agreement(crowded_world(seed)) }
}
