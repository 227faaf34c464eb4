// What became of a candidate, and why.
import ./board { Placement }
import ./extent { Extent, Overlap }

pub type Outcome =
  | kept     // It's a span of the forest, which has grown if others merged into it.
  | merged   // All of it is now part of a stronger span.
  | trimmed  // It lost some of its extent, and the rest is in one or more spans.
  | dropped  // None of it is left.

pub type Reason =
  | no_rule                 // The table has no rule for this overlap.
  | drop_rule               // The table says to drop.
  | trim_rule               // The table says to trim.
  | indivisible             // The table says to trim, but this kind can't be.
  | merge_blocked_by(Size)  // The table says to merge, but this other span was in the way.

// A stretch that a candidate lost, from start up to end. The winner is the span that it lost to,
// and the overlap is how it lay against that span at the time.
pub data Loss { start: Int, end: Int, winner: Size, overlap: Overlap, reason: Reason }

// The spans are those that hold what's left of the candidate. Both lists are in reading order.
pub data Fate { outcome: Outcome, spans: List<Size>, losses: List<Loss> }

pub spec fn Fate.is_in_order(self) -> Bool {
  @spans.strictly_sorted((a, b) => a < b) and @losses.sorted((a, b) => a.start < b.start)
}

// What a candidate's own contest left it with. It names survivors by their ids, since later merges
// may still move them.
pub data Record {
  survivors: List<Size>,
  losses: List<Loss>,
  pieces: ProofOnly<List<Extent>>,  // The part of the candidate that went into each survivor.
}

internal spec fn Loss.has(self, position: Int) -> Bool { @start <= position < @end }

pub spec fn times_lost(losses: [Loss], position: Int) -> Int {
  losses.count(loss => loss.has(position))
}

pub spec fn times_held(pieces: [Extent], position: Int) -> Int {
  pieces.count(piece => piece.has(position))
}

// Each position of the extent is in just one piece or one loss.
pub spec fn is_split_into(extent: Extent, pieces: [Extent], losses: [Loss]) -> Bool {
  (every piece in pieces { extent.covers(piece) })
    and (every loss in losses { extent.start <= loss.start < loss.end <= extent.end })
    and every position: Int {
      times_held(pieces, position) + times_lost(losses, position) == Int(extent.has(position))
    }
}

// The winner overlaps what was lost, and covers it if it trimmed it. The extents are those of
// whatever the loss names spans by, which is ids or positions.
internal spec fn Loss.is_true_to(self, extents: [Extent]) -> Bool {
  extents.get(@winner) is some(winner)
    and winner.start < @end
    and @start < winner.end
    and (if @reason == :trim_rule { winner.start <= @start and @end <= winner.end })
    and if @reason is :merge_blocked_by(blocker) { blocker < extents.size }
}

// Each piece is in its survivor, and each loss is to a survivor that's there.
pub spec fn Record.is_true_to(self, ground: [Extent]) -> Bool {
  @pieces.size == @survivors.size
    and (every at, id in @survivors { id < ground.size and ground[id].covers(@pieces[at]) })
    and every loss in @losses { loss.is_true_to(ground) }
}

// A candidate that lost nothing is in one piece.
pub spec fn Record.accounts_for(self, extent: Extent) -> Bool {
  is_split_into(extent, @pieces, @losses) and (@losses.size > 0 or @pieces == [extent])
}

// Returns the final fate, which names spans by their positions in the forest.
pub fn Record.fate(self, placements: [Placement]) -> Fate {
  claim (result.outcome == :dropped) == @survivors.is_empty()
  claim (result.outcome == :trimmed) == (@survivors.size > 0 and @losses.size > 0)
  claim result.losses.size == @losses.size
  claim if @survivors is [id] { result.spans == [placements[id].position] }
  claim if @survivors is [id] and @losses.is_empty() {
    (result.outcome == :merged) == placements[id].is_merged
  }

  claim result.is_in_order()
  claim every id in @survivors { result.spans.has(placements[id].position) }
  claim every at in result.spans {
    any id in @survivors { placements[id].position == at }
  }

  claim every loss in result.losses {
    any first in @losses { is_renumbered(loss, first, placements) }
  }

  claim every position: Int {
    times_lost(result.losses, position) == times_lost(@losses, position)
  }

  var spans = @survivors.map(id => placements[id].position)
  spans.sort()
  spans.dedup()

  var losses = @losses.map(loss => renumbered(loss, placements))
  losses.sort_by(loss => loss.start)

  is_merged = @survivors.any(id => placements[id].is_merged)
  Fate { outcome: outcome_of(spans.size > 0, losses.size > 0, is_merged), spans, losses }
}

table outcome_of(has_spans: Bool, has_losses: Bool, is_merged: Bool) -> Outcome {
  false | _     | _     => :dropped
  true  | true  | _     => :trimmed
  true  | false | true  => :merged
  true  | false | false => :kept
}

fn renumbered(loss: Loss, placements: [Placement]) -> Loss {
  var moved = Loss { ..loss, winner: placements[loss.winner].position }
  if loss.reason is :merge_blocked_by(id) {
    moved.reason = :merge_blocked_by(placements[id].position)
  }

  moved
}

// Whether two losses are the same, but the first names spans by position and the second by id.
internal spec fn is_renumbered(loss: Loss, first: Loss, placements: [Placement]) -> Bool {
  loss.start == first.start
    and loss.end == first.end
    and loss.overlap == first.overlap
    and placements.get(first.winner)?.position == loss.winner
    and if first.reason is :merge_blocked_by(id) {
      loss.reason is :merge_blocked_by(at) and placements.get(id)?.position == at
    } else {
      loss.reason == first.reason
    }
}
