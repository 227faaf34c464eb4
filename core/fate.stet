// What became of a candidate, and why.
import ./board { Placement }
import ./extent { Extent, Overlap }

pub type Outcome =
  | kept     // It's a span of the forest, which has grown if others merged into it.
  | merged   // All of it is now part of a stronger span.
  | trimmed  // It lost some of its extent, and the rest is in one or more spans.
  | dropped  // None of it is left.

// A span as a loser met it. Later merges may grow it or change its kind, so `span` is the position
// of the one that it ended up in.
pub data Rival<K> { start: Int, end: Int, kind: K, span: Size }

pub type Reason<K> =
  | no_rule                     // The table has no rule for this overlap.
  | drop_rule                   // The table says to drop.
  | trim_rule                   // The table says to trim.
  | indivisible                 // The table says to trim, but this kind can't be.
  | cannot_nest                 // The table says to nest, but these kinds can't on one extent.
  | merge_blocked_by(Rival<K>)  // The table says to merge, but this other span was in the way.
  | too_short                   // A trim left this piece shorter than its kind's least length.

// A stretch that a candidate lost, from start up to end. The overlap is how the candidate, or the
// piece of it that an earlier trim had left, lay against the winner. A stretch that's :too_short
// has the winner and overlap of its trim's loss just before it, or else just after it. So that
// winner only touches it.
pub data Loss<K> { start: Int, end: Int, winner: Rival<K>, overlap: Overlap, reason: Reason<K> }

// The spans are those that hold what's left of the candidate. Both lists are in reading order.
pub data Fate<K> { outcome: Outcome, spans: List<Size>, losses: List<Loss<K>> }

pub spec fn Fate.is_in_order(self) -> Bool {
  @spans.strictly_sorted((a, b) => a < b) and @losses.sorted((a, b) => a.start < b.start)
}

// What a candidate's own contest left it with. It names survivors by their ids, since later merges
// may still move them.
pub data Record {
  survivors: List<Size>,
  losses: List<Loss<Size>>,
  pieces: ProofOnly<List<Extent>>,  // The part of the candidate that went into each survivor.
}

internal spec fn Loss.has(self, position: Int) -> Bool { @start <= position < @end }

pub spec fn times_lost<K>(losses: [Loss<K>], position: Int) -> Int {
  losses.count(loss => loss.has(position))
}

pub spec fn times_held(pieces: [Extent], position: Int) -> Int {
  pieces.count(piece => piece.has(position))
}

// Each position of the extent is in just one piece or one loss.
pub spec fn is_split_into(extent: Extent, pieces: [Extent], losses: [Loss<Size>]) -> Bool {
  (every piece in pieces { extent.covers(piece) })
    and (every loss in losses { extent.start <= loss.start < loss.end <= extent.end })
    and every position: Int {
      times_held(pieces, position) + times_lost(losses, position) == Int(extent.has(position))
    }
}

// The winner overlaps what was lost, and covers it if it trimmed it, but only touches a sliver. The
// extents are those of whatever the loss names spans by, which is ids or positions.
internal spec fn Loss.is_true_to(self, extents: [Extent]) -> Bool {
  @winner.is_in(extents)
    and (if @reason is :too_short {
      @winner.end == @start or @end == @winner.start
    } else {
      @winner.start < @end and @start < @winner.end
    })
    and (if @reason is :trim_rule { @winner.start <= @start and @end <= @winner.end })
    and if @reason is :merge_blocked_by(blocker) { blocker.is_in(extents) }
}

spec fn Rival.is_in(self, extents: [Extent]) -> Bool {
  extents.get(@span) is some(home) and home.start <= @start < @end <= home.end
}

// Whether a loss has the overlap of the piece from start to end, and takes all of it unless it's a
// trim or a sliver.
internal spec fn Loss.befell(self, start: Int, end: Int) -> Bool {
  start <= @start < @end <= end
    and (@reason is :trim_rule | :too_short or start == @start and end == @end)
    and match @overlap {
      :same => start == @winner.start and end == @winner.end
      :inside =>
        @winner.start <= start and end <= @winner.end and end - start < @winner.end - @winner.start
      :around =>
        start <= @winner.start and @winner.end <= end and end - start > @winner.end - @winner.start
      :crosses =>
        start < @winner.start and end < @winner.end or @winner.start < start and @winner.end < end
    }
}

pub spec fn befell_part_of(loss: Loss<Size>, whole: Extent) -> Bool {
  opaque

  any start in whole.start..whole.end {
    any end in start + 1..=whole.end { loss.befell(start, end) }
  }
}

// Each piece is in its survivor, and each loss is to a survivor that's there.
pub spec fn Record.is_true_to(self, ground: [Extent]) -> Bool {
  @pieces.size == @survivors.size
    and (every at, id in @survivors { id < ground.size and ground[id].covers(@pieces[at]) })
    and every loss in @losses { loss.is_true_to(ground) }
}

// A candidate that lost nothing is in one piece.
pub spec fn Record.accounts_for(self, extent: Extent) -> Bool {
  is_split_into(extent, @pieces, @losses) and (@losses.size > 0 or @pieces == [extent])
}

// Returns the final fate, which names spans by their positions in the forest.
pub fn Record.fate(self, placements: [Placement]) -> Fate<Size> {
  claim (result.outcome == :dropped) == @survivors.is_empty()
  claim (result.outcome == :trimmed) == (@survivors.size > 0 and @losses.size > 0)
  claim result.losses.size == @losses.size
  claim if @survivors is [id] { result.spans == [placements[id].position] }
  claim if @survivors is [id] and @losses.is_empty() {
    (result.outcome == :merged) == placements[id].is_merged
  }

  claim result.is_in_order()
  claim every id in @survivors { result.spans.has(placements[id].position) }
  claim every at in result.spans {
    any id in @survivors { placements[id].position == at }
  }

  claim every loss in result.losses {
    any first in @losses { is_renumbered(loss, first, placements) }
  }

  claim every first in @losses {
    any loss in result.losses { is_renumbered(loss, first, placements) }
  }

  claim every position: Int {
    times_lost(result.losses, position) == times_lost(@losses, position)
  }

  var spans = @survivors.map(id => placements[id].position)
  spans.sort()
  spans.dedup()

  var losses = @losses.map(loss => renumbered(loss, placements))
  losses.sort_by(loss => loss.start)

  is_merged = @survivors.any(id => placements[id].is_merged)
  Fate { outcome: outcome_of(spans.size > 0, losses.size > 0, is_merged), spans, losses }
}

table outcome_of(has_spans: Bool, has_losses: Bool, is_merged: Bool) -> Outcome {
  false | _     | _     => :dropped
  true  | true  | _     => :trimmed
  true  | false | true  => :merged
  true  | false | false => :kept
}

fn renumbered(loss: Loss<Size>, placements: [Placement]) -> Loss<Size> {
  var moved = Loss { ..loss, winner: placed(loss.winner, placements) }
  if loss.reason is :merge_blocked_by(blocker) {
    moved.reason = :merge_blocked_by(placed(blocker, placements))
  }

  moved
}

fn placed(rival: Rival<Size>, placements: [Placement]) -> Rival<Size> {
  Rival { ..rival, span: placements[rival.span].position }
}

// Whether two losses are the same, but the first names spans by position and the second by id.
internal spec fn is_renumbered(
  loss: Loss<Size>,
  first: Loss<Size>,
  placements: [Placement],
) -> Bool {
  loss.start == first.start
    and loss.end == first.end
    and loss.overlap == first.overlap
    and is_placed(loss.winner, first.winner, placements)
    and if first.reason is :merge_blocked_by(blocker) {
      loss.reason is :merge_blocked_by(moved) and is_placed(moved, blocker, placements)
    } else {
      loss.reason == first.reason
    }
}

spec fn is_placed(rival: Rival<Size>, first: Rival<Size>, placements: [Placement]) -> Bool {
  placements.get(first.span) is some(placement)
    and rival == Rival { ..first, span: placement.position }
}

// Gives each kind its name, in place of its position in the table.
pub fn named<K: Copy>(fate: Fate<Size>, names: [K]) -> Fate<K> {
  claim is_named(result, fate, names)
  claim if fate.is_in_order() { result.is_in_order() }

  losses = fate.losses.map(loss => named_loss(loss, names))
  Fate { outcome: fate.outcome, spans: fate.spans, losses }
}

fn named_loss<K: Copy>(loss: Loss<Size>, names: [K]) -> Loss<K> {
  reason: Reason<K> = match loss.reason {
    :no_rule => :no_rule
    :drop_rule => :drop_rule
    :trim_rule => :trim_rule
    :indivisible => :indivisible
    :cannot_nest => :cannot_nest
    :too_short => :too_short
    :merge_blocked_by(blocker) => :merge_blocked_by(named_rival(blocker, names))
  }

  winner = named_rival(loss.winner, names)
  Loss { start: loss.start, end: loss.end, winner, overlap: loss.overlap, reason }
}

fn named_rival<K: Copy>(rival: Rival<Size>, names: [K]) -> Rival<K> {
  Rival { start: rival.start, end: rival.end, kind: names[rival.kind], span: rival.span }
}

// Whether two fates are the same, but the first gives kinds by name and the second by position.
pub spec fn is_named<K>(fate: Fate<K>, first: Fate<Size>, names: [K]) -> Bool {
  fate.outcome == first.outcome
    and fate.spans == first.spans
    and fate.losses.size == first.losses.size
    and (every at, loss in fate.losses { is_named_loss(loss, first.losses[at], names) })
    and every position: Int {
      times_lost(fate.losses, position) == times_lost(first.losses, position)
    }
}

pub spec fn is_named_loss<K>(loss: Loss<K>, first: Loss<Size>, names: [K]) -> Bool {
  loss.start == first.start
    and loss.end == first.end
    and loss.overlap == first.overlap
    and is_named_rival(loss.winner, first.winner, names)
    and match first.reason {
      :no_rule => loss.reason is :no_rule
      :drop_rule => loss.reason is :drop_rule
      :trim_rule => loss.reason is :trim_rule
      :indivisible => loss.reason is :indivisible
      :cannot_nest => loss.reason is :cannot_nest
      :too_short => loss.reason is :too_short
      :merge_blocked_by(blocker) =>
        loss.reason is :merge_blocked_by(rival) and is_named_rival(rival, blocker, names)
    }
}

spec fn is_named_rival<K>(rival: Rival<K>, first: Rival<Size>, names: [K]) -> Bool {
  rival.start == first.start
    and rival.end == first.end
    and rival.span == first.span
    and first.kind < names.size
    and identical(rival.kind, names[first.kind])
}
