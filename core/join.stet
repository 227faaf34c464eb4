// Joins a survivor with the neighbors that touch it, or lie a short gap away.
import ./board { Board, Survivor, only_grew }
import ./extent { Side }
import ./merge
import ./search/neighbors

// Joins a span with its neighbors, and then what that makes with its own, until none can be joined.
pub fn with_neighbors(edit board: Board, survivor: Survivor) {
  proved require board.at(survivor.id) == survivor
  claim identical(board.rules, old board.rules) and only_grew(old board.ground, board.ground)
  claim board.arrivals == old board.arrivals

  if not neighbors.are_possible_for(board, survivor.region.kind) { return }
  var span = survivor
  loop {
    decreases u64.max_value() - span.region.extent.length()

    span = join_once(edit board, span) else return
  }
}

// Returns the joined span, or none if there's no neighbor or each join is called off.
fn join_once(edit board: Board, span: Survivor) -> Survivor? {
  proved require board.at(span.id) == span
  claim identical(board.rules, old board.rules) and only_grew(old board.ground, board.ground)
  claim board.arrivals == old board.arrivals
  claim if result is some(joined) {
    board.at(joined.id) == joined and joined.region.extent.length() > span.region.extent.length()
  }

  // A join that's called off changes nothing but the speed of later searches.
  claim if result is none { board.was_only_tuned(old board) }

  // Only pieces of one candidate are equally strong, and of those the left has the lower id.
  var nearest = Side.all.filter_map(side => neighbor_on(board, side, span))
  nearest.sort_by(neighbor => neighbor.id)
  for neighbor in nearest {
    if merge.try_join(edit board, span, neighbor) is :made(joined) { return joined }
  }

  none
}

// Returns the nearest survivor on this side that's within the gap of a join rule for the two kinds.
// Of equally near ones, it's the outermost.
fn neighbor_on(board: Board, side: Side, span: Survivor) -> Survivor? {
  claim if result is some(neighbor) {
    board.at(neighbor.id) == neighbor and board.rules.can_join(span.region, neighbor.region)
  }

  extent = span.region.extent
  neighbors.beside(board, side, span.region)
    .filter(other => board.rules.can_join(span.region, other.region))
    .min_by(other => (extent.gap_to(other.region.extent), board.rules.reading_key(other.region)))
}
