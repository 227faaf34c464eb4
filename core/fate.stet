// What became of a candidate, and why.
part terms/fate

import ./board { Placement, Survivor }
import ./extent { Extent, Overlap }
import ./rulebook { Region, Rulebook }

pub type Outcome =
  | kept     // It's a span of the forest, which has grown if others merged into it.
  | merged   // All of it is now part of a stronger span.
  | trimmed  // It lost some of its extent, and the rest is in one or more spans.
  | dropped  // None of it is left.

// A span as a loser met it. Later merges may grow it or change its kind, so `span` is the position
// of the one that it ended up in.
pub data Rival<K> { start: Int, end: Int, kind: K, span: Size }

pub type Reason<K> =
  | no_rule                     // The table has no rule for this overlap.
  | drop_rule                   // The table says to drop.
  | trim_rule                   // The table says to trim.
  | indivisible                 // The table says to trim, but this kind can't be.
  | cannot_nest                 // The table says to nest, but these kinds can't on one extent.
  | merge_blocked_by(Rival<K>)  // The table says to merge, but this other span was in the way.
  | too_short                   // A trim left this piece shorter than its kind's least length.

// A stretch that a candidate lost, from start up to end. The overlap is how the candidate, or the
// piece of it that an earlier trim had left, lay against the winner. A stretch that's :too_short
// has the winner and overlap of its trim's loss just before it, or else just after it. So that
// winner only touches it.
pub data Loss<K> { start: Int, end: Int, winner: Rival<K>, overlap: Overlap, reason: Reason<K> }

// The spans are those that hold what's left of the candidate. Both lists are in reading order.
pub data Fate<K> { outcome: Outcome, spans: List<Size>, losses: List<Loss<K>> }

// What a candidate's own contest left it with. It names survivors by their ids, since later merges
// may still move them.
pub data Record {
  survivors: List<Size>,
  losses: List<Loss<Size>>,
  pieces: ProofOnly<List<Extent>>,  // The part of the candidate that went into each survivor.
}

// Names a survivor as it is now, and as a record does, by its id.
pub fn rival_of(survivor: Survivor) -> Rival<Size> {
  Region { extent: Extent { start, end }, kind } = survivor.region
  Rival { start, end, kind, span: survivor.id }
}

// Returns the final fate, which names spans by their positions in the forest.
pub fn Record.fate(self, placements: [Placement]) -> Fate<Size> {
  claim (result.outcome == :dropped) == @survivors.is_empty()
  claim (result.outcome == :trimmed) == (@survivors.size > 0 and @losses.size > 0)
  claim result.losses.size == @losses.size
  claim if @survivors is [id] { result.spans == [placements[id].position] }
  claim if @survivors is [id] and @losses.is_empty() {
    (result.outcome == :merged) == placements[id].is_merged
  }

  claim result.is_in_order()
  claim every id in @survivors { result.spans.has(placements[id].position) }
  claim every at in result.spans {
    any id in @survivors { placements[id].position == at }
  }

  claim every loss in result.losses {
    any first in @losses { is_renumbered(loss, first, placements) }
  }

  claim every first in @losses {
    any loss in result.losses { is_renumbered(loss, first, placements) }
  }

  claim every position: Int {
    times_lost(result.losses, position) == times_lost(@losses, position)
  }

  var spans = @survivors.map(id => placements[id].position)
  spans.sort()
  spans.dedup()

  var losses = @losses.map(loss => renumbered(loss, placements))
  losses.sort_by(loss => loss.start)

  is_merged = @survivors.any(id => placements[id].is_merged)
  Fate { outcome: outcome_of(spans.size > 0, losses.size > 0, is_merged), spans, losses }
}

table outcome_of(has_spans: Bool, has_losses: Bool, is_merged: Bool) -> Outcome {
  false | _     | _     => :dropped
  true  | true  | _     => :trimmed
  true  | false | true  => :merged
  true  | false | false => :kept
}

fn renumbered(loss: Loss<Size>, placements: [Placement]) -> Loss<Size> {
  var moved = Loss { ..loss, winner: placed(loss.winner, placements) }
  if loss.reason is :merge_blocked_by(blocker) {
    moved.reason = :merge_blocked_by(placed(blocker, placements))
  }

  moved
}

fn placed(rival: Rival<Size>, placements: [Placement]) -> Rival<Size> {
  Rival { ..rival, span: placements[rival.span].position }
}

// Gives each kind its name, in place of its position in the table.
pub fn named<K: Copy>(fate: Fate<Size>, names: [K]) -> Fate<K> {
  claim is_named(result, fate, names)
  claim if fate.is_in_order() { result.is_in_order() }

  losses = fate.losses.map(loss => named_loss(loss, names))
  Fate { outcome: fate.outcome, spans: fate.spans, losses }
}

fn named_loss<K: Copy>(loss: Loss<Size>, names: [K]) -> Loss<K> {
  reason: Reason<K> = match loss.reason {
    :no_rule => :no_rule
    :drop_rule => :drop_rule
    :trim_rule => :trim_rule
    :indivisible => :indivisible
    :cannot_nest => :cannot_nest
    :too_short => :too_short
    :merge_blocked_by(blocker) => :merge_blocked_by(named_rival(blocker, names))
  }

  winner = named_rival(loss.winner, names)
  Loss { start: loss.start, end: loss.end, winner, overlap: loss.overlap, reason }
}

fn named_rival<K: Copy>(rival: Rival<Size>, names: [K]) -> Rival<K> {
  Rival { start: rival.start, end: rival.end, kind: names[rival.kind], span: rival.span }
}
