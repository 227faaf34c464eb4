// Settles one candidate against the stronger ones that have survived. `judge` takes each piece of
// it through the steps, which are in drop.stet, trim.stet, merge.stet and join.stet.
part terms/contest, proofs/losses

import ./board {
  Arrival, Board, Survivor, is_bridge, is_carried, is_made_of, none_is_beaten, only_grew,
}
import ./drop
import ./extent { Extent }
import ./fate { Loss, Record, befell_part_of, gives_reason, is_split_into, rival_of }
import ./join
import ./merge
import ./precedence { Contender }
import ./rulebook { Region, Rulebook }
import ./trim { Cut, are_cleared, are_left_by_trims, total_length }

// What one look at the board decides about a piece of a candidate.
type Verdict = survived(Size) | dropped(Loss<Size>) | trimmed(Cut)

// Puts whatever survives of a contender on the board.
pub fn enter(edit board: Board, contender: Contender) -> Record {
  proved require every arrival in board.arrivals { arrival.contender.beats(contender) }
  claim identical(board.rules, old board.rules) and only_grew(old board.ground, board.ground)
  claim result.is_true_to(board.ground) and result.accounts_for(contender.region.extent)
  claim have_arrived(contender, result, old board.arrivals, board.arrivals)
  claim every loss in result.losses { is_deserved(board.rules, contender, loss, board.arrivals) }

  spec least_length = (old board.rules).least_length(contender.region.kind)
  claim are_cleared(contender.region.extent, least_length, result.pieces, result.losses)

  // A dropped candidate leaves no trace, so it can't affect those that come after it.
  claim if result.survivors.is_empty() { identical(board, old board) }

  // An indivisible candidate loses everything or nothing.
  claim if board.rules.is_indivisible(contender.region.kind) {
    result.survivors.is_empty() or result.losses.is_empty()
  }

  var survivors = List<Size>(), losses = List<Loss<Size>>()
  spec var placed: [Extent] = []

  // What's left after a trim lies differently against its neighbors, so it's judged again.
  var pieces: List<Extent> = [contender.region.extent]
  while pieces.pop() is some(extent) {
    spec record = Record { survivors, losses, pieces: proof_only(placed) }

    decreases total_length(pieces)

    // What's claimed above already holds of the pieces that have been judged.
    invariant identical(board.rules, old board.rules) and only_grew(old board.ground, board.ground)
    invariant record.is_true_to(board.ground)
    invariant have_arrived(contender, record, old board.arrivals, board.arrivals)
    invariant every loss in losses { is_deserved(board.rules, contender, loss, board.arrivals) }
    invariant is_split_into(contender.region.extent, placed + pieces, losses)
    invariant if losses.is_empty() { placed + pieces == [contender.region.extent] }
    invariant are_cleared(contender.region.extent, least_length, placed + pieces, losses)
    invariant are_left_by_trims(contender.region.extent, pieces, losses)

    // Only a piece that survives changes the board.
    invariant if survivors.is_empty() { identical(board, old board) }

    invariant if board.rules.is_indivisible(contender.region.kind) and not losses.is_empty() {
      pieces.is_empty() and survivors.is_empty()
    }

    // The pieces are judged from left to right, so no join of the earlier ones can reach this one.
    invariant pieces.strictly_sorted((a, b) => b.end <= a.start)
    invariant every done in placed {
      every piece in pieces { done.end <= piece.start }
    }

    proof losses_are_deserved(board, contender, extent)
    match judge(edit board, contender, extent) {
      :survived(id) => {
        survivors.push(id)
        spec placed = placed + [extent]
      }
      :dropped(loss) => losses.push(loss)
      :trimmed(cut) => {
        losses.extend(cut.losses)
        pieces.extend(cut.remains.reversed())
      }
    }
  }

  Record { survivors, losses, pieces: proof_only(placed) }
}

fn judge(edit board: Board, contender: Contender, extent: Extent) -> Verdict {
  proved require none_is_beaten(board.arrivals, contender)
  claim identical(board.rules, old board.rules) and only_grew(old board.ground, board.ground)
  claim match result {
    :survived(id) => id == old board.arrivals.size
      and board.arrivals == old board.arrivals + [Arrival { contender, extent }]
      and board.ground[id].covers(extent)
    :dropped(loss) => identical(board, old board)
      and loss.start == extent.start
      and loss.end == extent.end
      and loss.reason is not :too_short
      and is_judged_rightly(board, Region { ..contender.region, extent }, loss)
    :trimmed(cut) => identical(board, old board)
      and cut.losses.size > 0
      and total_length(cut.remains) < total_length([extent])
      and not board.rules.is_indivisible(contender.region.kind)
      and is_split_into(extent, cut.remains, cut.losses)
      and are_cleared(
        extent,
        board.rules.least_length(contender.region.kind),
        cut.remains,
        cut.losses,
      )
      and are_left_by_trims(extent, cut.remains, cut.losses)
      and cut.remains.strictly_sorted((a, b) => a.end <= b.start)
      and every loss in cut.losses {
        is_judged_rightly(board, Region { ..contender.region, extent }, loss)
      }
  }

  region = Region { ..contender.region, extent }
  others = board.overlapping(extent)
  if drop.fatal_loss(board.rules, region, others) is some(loss) { return :dropped(loss) }

  trimmers = others.filter(other => board.rules.action(region, other.region) == :trim)
  if not trimmers.is_empty() {
    least_length = board.rules.kinds[region.kind].least_length
    return :trimmed(trim.cut_out(board.rules, extent, least_length, trimmers))
  }

  newcomer = Survivor { id: board.next_id(), region, score: contender.score }
  spec arrival = Arrival { contender, extent }
  hosts = others.filter(other => board.rules.action(region, other.region) == :merge)
  host = hosts.min_by(other => other.id) else {
    board.admit(newcomer, Set(), proof_only(arrival))
    join.with_neighbors(edit board, newcomer)
    return :survived(newcomer.id)
  }

  match merge.try_merge(edit board, newcomer, proof_only(arrival)) {
    :blocked_by(blocker) =>
      :dropped(drop.whole_loss(region, host, :merge_blocked_by(rival_of(blocker))))
    :made(span) => {
      join.with_neighbors(edit board, span)
      :survived(newcomer.id)
    }
  }
}
