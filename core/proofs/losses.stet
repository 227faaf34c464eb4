// Lemmas that say why a loss is deserved.
part of contest

// The winner has a piece that ends after the loss starts, and its first piece is no weaker than
// that one.
proof fn losses_are_deserved(board: Board, contender: Contender, extent: Extent) {
  require none_is_beaten(board.arrivals, contender), contender.region.extent.covers(extent)
  require every arrival in board.arrivals {
    if arrival.extent.end > extent.start { arrival.contender.beats(contender) }
  }

  claim every loss: Loss<Size> {
    if extent.start <= loss.start < loss.end <= extent.end
        and is_judged_rightly(board, Region { ..contender.region, extent }, loss) {
      is_deserved(board.rules, contender, loss, board.arrivals)
    }
  } by {
    winner = board.ground[loss.winner.span]
    position = max(loss.start, winner.start)
    prove is_carried(board.rules, position, winner, loss.winner.span, board.arrivals, board.homes)
    piece_is_near(board, position, winner, loss.winner.span)
    unfold is_deserved(board.rules, contender, loss, board.arrivals)
  }
}

// A position that no piece has is on a bridge, which has a piece at its far end.
proof fn piece_is_near(board: Board, position: Int, extent: Extent, home: Size) {
  require extent.has(position)
  require is_carried(board.rules, position, extent, home, board.arrivals, board.homes)
  claim any id, arrival in board.arrivals {
    board.homes[id] == home
      and position < arrival.extent.end
      and (arrival.extent.start <= position
        or extent.start < position
          and could_bridge(board.rules, arrival.extent.start - position, board.arrivals))
  }
}

pub proof fn stays_deserved(
  rules: Rulebook,
  loser: Contender,
  loss: Loss<Size>,
  before: [Arrival],
  after: [Arrival],
) {
  about is_deserved(rules, loser, loss, before), is_deserved(rules, loser, loss, after)
  claim if is_deserved(rules, loser, loss, before) and before.is_prefix_of(after) {
    is_deserved(rules, loser, loss, after)
  }
}
