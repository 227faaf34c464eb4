// What became of a candidate, and why.
import ./board { Placement }
import ./extent { Extent, Overlap }

pub type Outcome =
  | kept     // It's a span of the forest, which has grown if others merged into it.
  | merged   // All of it is now part of a stronger span.
  | trimmed  // It lost some of its extent, and the rest is in one or more spans.
  | dropped  // None of it is left.

pub type Reason =
  | no_rule                 // The table has no rule for this overlap.
  | drop_rule               // The table says to drop.
  | trim_rule               // The table says to trim.
  | indivisible             // The table says to trim, but this kind can't be.
  | merge_blocked_by(Size)  // The table says to merge, but this other span was in the way.

// A stretch that a candidate lost, from start up to end. The winner is the span that it lost to,
// and the overlap is how it lay against that span at the time.
pub data Loss { start: Int, end: Int, winner: Size, overlap: Overlap, reason: Reason }

// The spans are those that hold what's left of the candidate. Both lists are in reading order.
pub data Fate { outcome: Outcome, spans: List<Size>, losses: List<Loss> }

// What a candidate's own contest left it with. It names survivors by their ids, since later merges
// may still move them.
pub data Record { survivors: List<Size>, losses: List<Loss> }

// A candidate that lost nothing has one survivor, which covers all of it.
pub spec fn Record.is_true_to(self, extent: Extent, ground: [Extent]) -> Bool {
  @losses.size > 0 or (@survivors is [id] and id < ground.size and ground[id].covers(extent))
}

// Returns the final fate, which names spans by their positions in the forest.
pub fn Record.fate(self, placements: [Placement]) -> Fate {
  claim (result.outcome == :dropped) == @survivors.is_empty()
  claim (result.outcome == :trimmed) == (@survivors.size > 0 and @losses.size > 0)
  claim result.losses.size == @losses.size
  claim if @survivors is [id] { result.spans == [placements[id].position] }

  var spans = @survivors.map(id => placements[id].position)
  spans.sort()
  spans.dedup()

  var losses = @losses.map(loss => renumbered(loss, placements))
  losses.sort_by(loss => loss.start)

  is_merged = @survivors.any(id => placements[id].is_merged)
  Fate { outcome: outcome_of(spans.size > 0, losses.size > 0, is_merged), spans, losses }
}

table outcome_of(has_spans: Bool, has_losses: Bool, is_merged: Bool) -> Outcome {
  false | _     | _     => :dropped
  true  | true  | _     => :trimmed
  true  | false | true  => :merged
  true  | false | false => :kept
}

fn renumbered(loss: Loss, placements: [Placement]) -> Loss {
  var moved = Loss { ..loss, winner: placements[loss.winner].position }
  if loss.reason is :merge_blocked_by(id) {
    moved.reason = :merge_blocked_by(placements[id].position)
  }

  moved
}
