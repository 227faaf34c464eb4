// Trims a piece of a candidate, and clears away the slivers that this leaves.
part terms/trim, proofs/slivers

import ./board { Placement, Survivor }
import ./extent { Extent }
import ./fate { Fate, Loss, Record, is_renumbered, is_split_into, rival_of, times_held, times_lost }
import ./rulebook { Rulebook }

// The remains are from left to right, and none of them is a sliver.
pub data Cut { remains: List<Extent>, losses: List<Loss<Size>> }

// Takes from an extent all that the winners cover, and the slivers that this leaves. Where winners
// are nested, the outer one is named.
pub fn cut_out(rules: Rulebook, extent: Extent, least_length: Int, winners: [Survivor]) -> Cut {
  claim result.losses.size > 0 and total_length(result.remains) < extent.end - extent.start
  claim are_cleared(extent, least_length, result.remains, result.losses)
  claim are_left_by_trims(extent, result.remains, result.losses)
  claim is_split_into(extent, result.remains, result.losses)
  claim result.remains.strictly_sorted((a, b) => a.end <= b.start)
  claim every loss in result.losses {
    any winner in winners { is_cut_by(loss, extent, winner) }
  }

  var cut = Cut { remains: [], losses: [] }, done_to = extent.start
  order = winners.sorted_by(each => rules.reading_key(each.region))
  for winner in order {
    invariant extent.start <= done_to <= extent.end
    invariant every piece in cut.remains { piece.end <= done_to }
    invariant every position: Int {
      times_held(cut.remains, position) + times_lost(cut.losses, position)
        == Int(extent.start <= position < done_to)
    }

    invariant total_length(cut.remains) + cut.losses.size <= done_to - extent.start
    invariant if cut.losses.last() is some(last) {
      last.reason is :trim_rule
        and last.end == done_to
        and done_to == min(last.winner.end, extent.end)
    } else {
      done_to == extent.start
    }

    invariant are_cleared(extent, least_length, cut.remains, cut.losses)
    invariant are_left_by_trims(extent, cut.remains, cut.losses)

    taken = winner.region.extent
    start = max(taken.start, done_to)
    end = min(taken.end, extent.end)
    if start >= end { continue }
    overlap = extent.against(taken)
    loss = Loss { start, end, winner: rival_of(winner), overlap, reason: :trim_rule }
    if done_to < start {
      cut.leave(Extent { start: done_to, end: start }, least_length, cut.losses.last() else loss)
    }

    cut.losses.push(loss)
    done_to = end
  }

  if done_to < extent.end {
    before = cut.losses.last() else panic("a trim takes something")
    cut.leave(Extent { start: done_to, end: extent.end }, least_length, before)
  }

  cut
}

// Keeps a piece that the trim leaves, or loses a sliver to the winner of the loss beside it.
fn Cut.leave(edit self, piece: Extent, least_length: Int, beside: Loss<Size>) {
  if piece.length() < least_length {
    @losses.push(Loss { ..beside, start: piece.start, end: piece.end, reason: :too_short })
  } else {
    @remains.push(piece)
  }
}
