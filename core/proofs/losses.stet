// Lemmas that say why a loss is deserved.
part of contest

// The winner has a piece that ends after the loss starts, or for a sliver after the extent does.
// Its first piece is no weaker than that one.
proof fn losses_are_deserved(board: Board, contender: Contender, extent: Extent) {
  require none_is_beaten(board.arrivals, contender), contender.region.extent.covers(extent)
  require every arrival in board.arrivals {
    if arrival.extent.end > extent.start { arrival.contender.beats(contender) }
  }

  claim every loss: Loss<Size> {
    if extent.start <= loss.start < loss.end <= extent.end
        and is_judged_rightly(board, Region { ..contender.region, extent }, loss) {
      is_deserved(board.rules, contender, loss, board.arrivals)
    }
  } by {
    winner = board.ground[loss.winner.span]
    position = max(if loss.reason is :too_short { extent.start } else { loss.start }, winner.start)
    prove is_carried(board.rules, position, winner, loss.winner.span, board.arrivals, board.homes)
  }
}

pub proof fn stays_deserved(
  rules: Rulebook,
  loser: Contender,
  loss: Loss<Size>,
  before: [Arrival],
  after: [Arrival],
) {
  about is_deserved(rules, loser, loss, before), is_deserved(rules, loser, loss, after)
  claim if is_deserved(rules, loser, loss, before) and before.is_prefix_of(after) {
    is_deserved(rules, loser, loss, after)
  }
}
