// Makes one span out of several, by a merge or a join. The span grows as a draft, and only goes on
// the board if nothing is in its way.
part terms/merge

import ./board { Arrival, Board, Survivor, none_is_beaten, only_grew }
import ./extent { Extent }
import ./rulebook { Action }
import ./search/crowds { Survey, Surveyor }

pub type Attempt = made(Survivor) | blocked_by(Survivor)

// A span that's still growing. Every survivor that misses `unchecked` is known to be clear of the
// merged span, or to nest in it. That keeps a long chain of merges from looking again at all that
// the span already holds.
type Draft {
  merged: Survivor,    // It has the id, kind and score of the strongest that's in it.
  members: Set<Size>,  // The survivors that it would replace.
  unchecked: Extent,
  surveyor: Surveyor = Surveyor(),
  origin: ProofOnly<Origin>,
}

// Puts a newcomer on the board, merged with all that it can be, unless that's blocked.
pub fn try_merge(edit board: Board, newcomer: Survivor, arrival: ProofOnly<Arrival>) -> Attempt {
  proved require newcomer.id == board.next_id() and newcomer.region.extent == arrival.extent
  proved require newcomer.takes_after(arrival.contender)
  proved require none_is_beaten(board.arrivals, arrival.contender)
  claim identical(board.rules, old board.rules) and only_grew(old board.ground, board.ground)
  claim match result {
    :made(span) => board.at(span.id) == span
      and board.arrivals == old board.arrivals + [arrival]
      and board.ground[newcomer.id].covers(arrival.extent)
    :blocked_by(blocker) => identical(board, old board) and board.at(blocker.id) == blocker
  }

  var draft = Draft {
    merged: newcomer,
    members: Set(),
    unchecked: newcomer.region.extent,
    origin: proof_only(Origin.newcomer(newcomer)),
  }

  attempt = draft.grow(board)

  // A blocked newcomer is dropped, and must leave no trace, even on how the board is searched.
  if attempt is :made(span) {
    board.admit(span, draft.members, proof_only(arrival))
    board.tune(draft.surveyor)
  }

  attempt
}

// Makes one span of two survivors and the gap between them, merged with all that it can be, unless
// that's blocked.
pub fn try_join(edit board: Board, a: Survivor, b: Survivor) -> Attempt {
  proved require board.at(a.id) == a and board.at(b.id) == b
  proved require board.rules.can_join(a.region, b.region)
  claim identical(board.rules, old board.rules) and only_grew(old board.ground, board.ground)
  claim board.arrivals == old board.arrivals
  claim match result {
    :made(span) => board.at(span.id) == span
      and span.region.extent.covers(a.region.extent)
      and span.region.extent.covers(b.region.extent)
    :blocked_by(blocker) => board.was_only_tuned(old board) and board.at(blocker.id) == blocker
  }

  (lead, follower) = if a.id < b.id { (a, b) } else { (b, a) }

  // Whatever overlaps one of the two and misses the seam is inside that one. So a span that grows
  // by many joins doesn't look again at all that it holds.
  seam = a.region.extent.seam_with(b.region.extent)
  var draft = Draft {
    merged: lead,
    members: Set.of([lead.id]),
    unchecked: seam,
    origin: proof_only(Origin.seam(seam)),
  }

  draft.merged.region.extent = lead.region.extent.hull(seam)
  draft.absorb(follower, proof_only(board))
  attempt = draft.grow(board)
  if attempt is :made(span) { board.join(span, draft.members, proof_only(seam)) }
  board.tune(draft.surveyor)
  attempt
}

// Grows a draft until nothing else merges with it. It's blocked by the strongest survivor that it
// then overlaps and can't nest with.
fn Draft.grow(edit self, board: Board) -> Attempt {
  proved require @is_sound(board) and @is_merger(board)
  claim terminates
  claim @is_sound(board) and @is_merger(board) and @grew_from(old self)
  claim if result is :made(span) {
    span == @merged and board.has_room_for(span.region, @members)
  }

  claim if result is :blocked_by(blocker) { board.at(blocker.id) == blocker }

  loop {
    decreases board.next_id() - @members.size
    invariant @is_sound(board) and @grew_from(old self)
    invariant @is_merger(board)

    proof pigeonhole_in_range(@members.keys(), id => id, 0, board.next_id())
    survey = @surveyor.survey(board, @unchecked, @members)
    mergeable = survey.listed.filter(other => @action_on(board, other) == :merge)
    strongest = mergeable.min_by(other => other.id) else {
      if @blocker_in(board, survey) is some(blocker) { return :blocked_by(blocker) }
      return :made(@merged)
    }

    // A stronger survivor gives the span its kind, so the others have to be asked again. Otherwise
    // a weak bridge could fuse two kinds that the table keeps apart.
    if strongest.id < @merged.id {
      @absorb(strongest, proof_only(board))
      continue
    }

    // This only saves time. Weaker survivors that the span covers change neither its kind nor its
    // extent, so what blocks it now would still block it once it had taken them in.
    if @covers_all(mergeable) and @blocker_in(board, survey) is some(blocker) {
      return :blocked_by(blocker)
    }

    @absorb_weaker(survey.unabridged(board, mergeable, @unchecked, @members), proof_only(board))
  }
}

fn Draft.action_on(self, board: Board, other: Survivor) -> Action? {
  board.rules.action(@merged.region, other.region)
}

// Returns the strongest survivor that the span can neither nest with nor merge with.
fn Draft.blocker_in(self, board: Board, survey: Survey) -> Survivor? {
  survey.listed
    .filter(other => @action_on(board, other) is not some(:nest | :merge))
    .min_by(other => other.id)
}

fn Draft.covers_all(self, others: [Survivor]) -> Bool {
  others.all(other => @merged.region.extent.covers(other.region.extent))
}

fn Draft.absorb_weaker(edit self, weaker: [Survivor], board: ProofOnly<Board>) {
  proved require @is_sound(board) and @is_merger(board)
  proved require weaker.size > 0 and every other in weaker {
    crowds.is_met(board, other, @unchecked, @members)
      and other.id >= @merged.id
      and board.rules.lets_merge(@merged.region.kind, other.region.kind)
  }

  claim @is_sound(board) and @is_merger(board)
  claim @members.size > (old @members).size and @grew_from(old self)

  spec first = self
  for at, other in weaker {
    invariant if at == 0 { identical(self, first) } else { @members.size > first.members.size }
    invariant @is_sound(board) and @unchecked.covers(first.unchecked)
    invariant @merged.id == first.merged.id

    @absorb(other, proof_only(board))
  }
}

fn Draft.absorb(edit self, other: Survivor, board: ProofOnly<Board>) {
  proved require @is_sound(board) and @is_merger(board)
  proved require board.at(other.id) == other and other.region.extent.overlaps(@unchecked)
  proved require board.rules.lets_merge(@merged.region.kind, other.region.kind)
  claim @is_sound(board) and @unchecked.covers(old @unchecked)
  claim @is_merger(board) and @grew_from(old self)
  claim @merged.id == min(old @merged.id, other.id)
  claim (old @members).has(other.id) or @members.size > (old @members).size

  (lead, follower) = if other.id < @merged.id { (other, @merged) } else { (@merged, other) }

  // What the follower holds is about to be held by another kind.
  if follower.region.kind != lead.region.kind {
    @unchecked = @unchecked.hull(follower.region.extent)
  }

  @merged = lead
  @merged.region.extent = lead.region.extent.hull(follower.region.extent)
  @members.add(other.id)
}
