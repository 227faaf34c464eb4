// What became of a candidate, and why.
import ./extent { Overlap }

pub type Outcome =
  | kept     // It's a span of the forest.
  | trimmed  // It lost some of its extent, and the rest is in one or more spans.
  | dropped  // None of it is left.

pub type Reason =
  | no_rule      // The table has no rule for this overlap.
  | drop_rule    // The table says to drop.
  | trim_rule    // The table says to trim.
  | indivisible  // The table says to trim, but this kind can't be.

// A stretch that a candidate lost, from start up to end. The winner is the span that it lost to,
// and the overlap is how it lay against that span at the time.
pub data Loss { start: Int, end: Int, winner: Size, overlap: Overlap, reason: Reason }

// The spans are those that hold what's left of the candidate. Both lists go from left to right.
pub data Fate { outcome: Outcome, spans: List<Size>, losses: List<Loss> }

// Returns this fate with each survivor's id replaced by its position in the forest.
pub fn renumbered(fate: Fate, positions: [Size]) -> Fate {
  Fate {
    outcome: fate.outcome,
    spans: fate.spans.map(id => positions[id]),
    losses: fate.losses.map(loss => Loss { ..loss, winner: positions[loss.winner] }),
  }
}
