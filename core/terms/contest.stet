// The terms that the claims in contest.stet are written in. None of this is compiled.
part of contest

// Whether the record's pieces are just those that were added to the list.
pub spec fn have_arrived(
  contender: Contender,
  record: Record,
  before: [Arrival],
  after: [Arrival],
) -> Bool {
  before.is_prefix_of(after)
    and record.survivors == range_list(before.size, after.size)
    and record.pieces.size == record.survivors.size
    and every at, extent in record.pieces {
      after[before.size + at] == Arrival { contender, extent }
    }
}

// What's true of a piece's loss on the board that it was judged on.
spec fn is_judged_rightly(board: Board, piece: Region, loss: Loss<Size>) -> Bool {
  loss.is_true_to(board.ground)
    and board.at(loss.winner.span) is some(winner)
    and loss.winner == rival_of(winner)
    and winner.region.extent.overlaps(piece.extent)
    and loss.befell(piece.extent.start, piece.extent.end)
    and gives_reason(board.rules, piece.kind, loss)
    and if loss.reason is :merge_blocked_by(rival) {
      board.at(rival.span) is some(blocker) and rival == rival_of(blocker)
    }
}

// The winner is stronger, and the table gives the reason for the two kinds. A stronger contender
// has some of what was lost or is just a bridge away, unless that's a sliver. No weaker one blocks
// a merge.
pub spec fn is_deserved(
  rules: Rulebook,
  loser: Contender,
  loss: Loss<Size>,
  arrivals: [Arrival],
) -> Bool {
  opaque

  arrivals.get(loss.winner.span) is some(winner)
    and winner.contender.beats(loser)
    and winner.contender.region.kind == loss.winner.kind
    and befell_part_of(loss, loser.region.extent)
    and gives_reason(rules, loser.region.kind, loss)
    and (loss.reason is :too_short or any arrival in arrivals {
      arrival.contender.beats(loser)
        and loss.start < arrival.extent.end
        and (arrival.extent.start < loss.end
          or could_bridge(rules, arrival.extent.start - loss.start, arrivals))
    })
    and if loss.reason is :merge_blocked_by(rival) {
      arrivals.get(rival.span) is some(blocker) and not loser.beats(blocker.contender)
    }
}

// Whether any two of the pieces have a rule to join across a gap of this length.
pub spec fn could_bridge(rules: Rulebook, length: Int, arrivals: [Arrival]) -> Bool {
  any a in arrivals {
    any b in arrivals {
      rules.lets_bridge(a.contender.region.kind, b.contender.region.kind, length)
    }
  }
}
