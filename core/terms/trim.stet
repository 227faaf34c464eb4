// The terms for claims about trims and their slivers. None of this is compiled.
part of trim

spec fn is_cut_by(loss: Loss<Size>, extent: Extent, winner: Survivor) -> Bool {
  taken = winner.region.extent
  extent.start <= loss.start < loss.end <= extent.end
    and loss.winner == rival_of(winner)
    and loss.overlap == extent.against(taken)
    and if loss.reason is :too_short {
      taken.end == loss.start or loss.end == taken.start
    } else {
      loss.reason == :trim_rule and taken.start <= loss.start and loss.end <= taken.end
    }
}

pub spec fn total_length(extents: [Extent]) -> Int {
  claim result >= 0

  extents.sum(extent => extent.end - extent.start)
}

// Whether each end of a stretch is an end of the whole, or is where a trim cut it.
pub spec fn is_left_by_trims(start: Int, end: Int, whole: Extent, losses: [Loss<Size>]) -> Bool {
  (start == whole.start or any trim in losses { trim.reason is :trim_rule and trim.end == start })
    and (end == whole.end or any trim in losses { trim.reason is :trim_rule and trim.start == end })
}

// Whether a loss is a short piece that trims left, with the winner and overlap of one beside it.
pub spec fn is_sliver(
  loss: Loss<Size>,
  whole: Extent,
  least_length: Int,
  losses: [Loss<Size>],
) -> Bool {
  loss.end - loss.start < least_length
    and is_left_by_trims(loss.start, loss.end, whole, losses)
    and any trim in losses {
      trim.reason is :trim_rule
        and (trim.end == loss.start or loss.end == trim.start)
        and trim.winner == loss.winner
        and trim.overlap == loss.overlap
    }
}

// If anything was lost, no piece is too short. Only slivers were lost as too short.
pub spec fn are_cleared(
  whole: Extent,
  least_length: Int,
  pieces: [Extent],
  losses: [Loss<Size>],
) -> Bool {
  opaque

  (losses.is_empty() or every piece in pieces { piece.end - piece.start >= least_length })
    and every loss in losses {
      if loss.reason is :too_short { is_sliver(loss, whole, least_length, losses) }
    }
}

// Whether each piece is all that trims left there. A later trim's sliver may share an end with one.
pub spec fn are_left_by_trims(whole: Extent, pieces: [Extent], losses: [Loss<Size>]) -> Bool {
  opaque

  every piece in pieces { is_left_by_trims(piece.start, piece.end, whole, losses) }
}

// What are_cleared says of a record, said of its fate and the spans of the forest.
pub spec fn is_cleared(
  whole: Extent,
  least_length: Int,
  fate: Fate<Size>,
  spans: [Extent],
) -> Bool {
  opaque

  (fate.losses.is_empty() or every position in whole.start..whole.end {
    times_lost(fate.losses, position) > 0 or any piece: Extent {
      piece.has(position)
        and whole.covers(piece)
        and piece.end - piece.start >= least_length
        and is_kept(piece, fate, spans)
    }
  })
    and every loss in fate.losses {
      if loss.reason is :too_short { is_sliver(loss, whole, least_length, fate.losses) }
    }
}

pub spec fn is_kept(piece: Extent, fate: Fate<Size>, spans: [Extent]) -> Bool {
  (every position in piece.start..piece.end { times_lost(fate.losses, position) == 0 })
    and any at in fate.spans { at < spans.size and spans[at].covers(piece) }
}
