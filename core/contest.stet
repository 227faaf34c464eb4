// Settles one candidate against the stronger ones that have survived.
part terms/contest, proofs/losses

import ./board {
  Arrival, Board, Survivor, is_bridge, is_carried, is_made_of, none_is_beaten, only_grew,
}
import ./extent { Extent }
import ./fate { Loss, Reason, Record, Rival, befell_part_of, is_split_into, times_held, times_lost }
import ./join
import ./merge
import ./precedence { Contender }
import ./rulebook { Region, Rulebook }
import ./slivers { are_cleared, are_whole, is_left_by_trims, is_sliver }

// What one look at the rivals decides about a piece of a candidate.
type Verdict = survived(Size) | dropped(Loss<Size>) | trimmed(Cut)

// The remains are from left to right, and none of them is a sliver.
data Cut { remains: List<Extent>, losses: List<Loss<Size>> }

// Puts whatever survives of a contender on the board.
pub fn enter(edit board: Board, contender: Contender) -> Record {
  proved require every arrival in board.arrivals { arrival.contender.beats(contender) }
  claim identical(board.rules, old board.rules) and only_grew(old board.ground, board.ground)
  claim result.is_true_to(board.ground) and result.accounts_for(contender.region.extent)
  claim have_arrived(contender, result, old board.arrivals, board.arrivals)
  claim every loss in result.losses { is_deserved(board.rules, contender, loss, board.arrivals) }

  spec least_length = (old board.rules).least_length(contender.region.kind)
  claim are_cleared(contender.region.extent, least_length, result.pieces, result.losses)

  // A dropped candidate leaves no trace, so it can't affect those that come after it.
  claim if result.survivors.is_empty() { identical(board, old board) }

  // An indivisible candidate loses everything or nothing.
  claim if board.rules.is_indivisible(contender.region.kind) {
    result.survivors.is_empty() or result.losses.is_empty()
  }

  var survivors = List<Size>(), losses = List<Loss<Size>>()
  spec var placed: [Extent] = []

  // What's left after a trim lies differently against its neighbors, so it's judged again.
  var pieces: List<Extent> = [contender.region.extent]
  while pieces.pop() is some(extent) {
    spec record = Record { survivors, losses, pieces: proof_only(placed) }

    decreases total_length(pieces)

    // What's claimed above already holds of the pieces that have been judged.
    invariant identical(board.rules, old board.rules) and only_grew(old board.ground, board.ground)
    invariant if survivors.is_empty() { identical(board, old board) }
    invariant record.is_true_to(board.ground)
    invariant have_arrived(contender, record, old board.arrivals, board.arrivals)
    invariant every loss in losses { is_deserved(board.rules, contender, loss, board.arrivals) }
    invariant is_split_into(contender.region.extent, placed + pieces, losses)
    invariant if losses.is_empty() { placed + pieces == [contender.region.extent] }
    invariant are_cleared(contender.region.extent, least_length, placed + pieces, losses)
    invariant are_whole(contender.region.extent, pieces, losses)

    invariant if board.rules.is_indivisible(contender.region.kind) and not losses.is_empty() {
      pieces.is_empty() and survivors.is_empty()
    }

    // The pieces are judged from left to right, so no join of the earlier ones can reach this one.
    invariant pieces.strictly_sorted((a, b) => b.end <= a.start)
    invariant every done in placed {
      every piece in pieces { done.end <= piece.start }
    }

    proof losses_are_deserved(board, contender, extent)
    match judge(edit board, contender, extent) {
      :survived(id) => {
        survivors.push(id)
        spec placed = placed + [extent]
      }
      :dropped(loss) => losses.push(loss)
      :trimmed(cut) => {
        losses.extend(cut.losses)
        pieces.extend(cut.remains.reversed())
      }
    }
  }

  Record { survivors, losses, pieces: proof_only(placed) }
}

fn judge(edit board: Board, contender: Contender, extent: Extent) -> Verdict {
  proved require none_is_beaten(board.arrivals, contender)
  claim identical(board.rules, old board.rules) and only_grew(old board.ground, board.ground)
  claim match result {
    :survived(id) => id == old board.arrivals.size
      and board.arrivals == old board.arrivals + [Arrival { contender, extent }]
      and board.ground[id].covers(extent)
    :dropped(loss) => identical(board, old board)
      and loss.start == extent.start
      and loss.end == extent.end
      and loss.reason is not :too_short
      and is_judged_rightly(board, Region { ..contender.region, extent }, loss)
    :trimmed(cut) => identical(board, old board)
      and cut.losses.size > 0
      and total_length(cut.remains) < total_length([extent])
      and not board.rules.is_indivisible(contender.region.kind)
      and is_split_into(extent, cut.remains, cut.losses)
      and are_cleared(
        extent,
        board.rules.least_length(contender.region.kind),
        cut.remains,
        cut.losses,
      )
      and are_whole(extent, cut.remains, cut.losses)
      and cut.remains.strictly_sorted((a, b) => a.end <= b.start)
      and every loss in cut.losses {
        is_judged_rightly(board, Region { ..contender.region, extent }, loss)
      }
  }

  region = Region { ..contender.region, extent }
  rivals = board.overlapping(extent)
  if fatal_loss(board.rules, region, rivals) is some(loss) { return :dropped(loss) }

  trimmers = rivals.filter(rival => board.rules.action(region, rival.region) == :trim)
  if not trimmers.is_empty() {
    least_length = board.rules.kinds[region.kind].least_length
    return :trimmed(cut_out(board.rules, extent, least_length, trimmers))
  }

  newcomer = Survivor { id: board.next_id(), region, score: contender.score }
  spec arrival = Arrival { contender, extent }
  hosts = rivals.filter(rival => board.rules.action(region, rival.region) == :merge)
  host = hosts.min_by(rival => rival.id) else {
    board.admit(newcomer, Set(), proof_only(arrival))
    join.with_neighbors(edit board, newcomer)
    return :survived(newcomer.id)
  }

  // The looks aren't counted if the merge is called off, since a dropped candidate leaves no trace.
  var looks = 0
  match merge.plan(board, newcomer, edit looks) {
    :blocked_by(blocker) => :dropped(whole_loss(region, host, :merge_blocked_by(rival_of(blocker))))
    :go_ahead(merger) => {
      board.admit(merger.merged, merger.members, proof_only(arrival))
      board.count_looks(looks)
      join.with_neighbors(edit board, merger.merged)
      :survived(newcomer.id)
    }
  }
}

// Takes from an extent all that the winners cover, and the slivers that this leaves. Where winners
// are nested, the outer one is named.
fn cut_out(rules: Rulebook, extent: Extent, least_length: Int, winners: [Survivor]) -> Cut {
  claim result.losses.size > 0 and total_length(result.remains) < extent.end - extent.start
  claim are_cleared(extent, least_length, result.remains, result.losses)
  claim are_whole(extent, result.remains, result.losses)
  claim is_split_into(extent, result.remains, result.losses)
  claim result.remains.strictly_sorted((a, b) => a.end <= b.start)
  claim every loss in result.losses {
    any winner in winners { is_cut_by(loss, extent, winner) }
  }

  var cut = Cut { remains: [], losses: [] }, done_to = extent.start
  order = winners.sorted_by(each => rules.reading_key(each.region))
  for winner in order {
    invariant extent.start <= done_to <= extent.end
    invariant every piece in cut.remains { piece.end <= done_to }
    invariant every position: Int {
      times_held(cut.remains, position) + times_lost(cut.losses, position)
        == Int(extent.start <= position < done_to)
    }

    invariant total_length(cut.remains) + cut.losses.size <= done_to - extent.start
    invariant if cut.losses.last() is some(last) {
      last.reason is :trim_rule
        and last.end == done_to
        and done_to == min(last.winner.end, extent.end)
    } else {
      done_to == extent.start
    }

    invariant are_cleared(extent, least_length, cut.remains, cut.losses)
    invariant are_whole(extent, cut.remains, cut.losses)

    taken = winner.region.extent
    start = max(taken.start, done_to)
    end = min(taken.end, extent.end)
    if start >= end { continue }
    overlap = extent.against(taken)
    loss = Loss { start, end, winner: rival_of(winner), overlap, reason: :trim_rule }
    if done_to < start {
      cut.leave(Extent { start: done_to, end: start }, least_length, cut.losses.last() else loss)
    }

    cut.losses.push(loss)
    done_to = end
  }

  if done_to < extent.end {
    before = cut.losses.last() else panic("a trim takes something")
    cut.leave(Extent { start: done_to, end: extent.end }, least_length, before)
  }

  cut
}

// Keeps a piece that the trim leaves, or loses a sliver to the winner of the loss beside it.
fn Cut.leave(edit self, piece: Extent, least_length: Int, beside: Loss<Size>) {
  if piece.length() < least_length {
    @losses.push(Loss { ..beside, start: piece.start, end: piece.end, reason: :too_short })
  } else {
    @remains.push(piece)
  }
}

// Returns the loss of the whole region to the strongest rival that drops it, if any does.
fn fatal_loss(rules: Rulebook, region: Region, rivals: [Survivor]) -> Loss<Size>? {
  claim if result is some(loss) {
    any winner in rivals {
      loss.start == region.extent.start
        and loss.end == region.extent.end
        and loss.winner == rival_of(winner)
        and loss.overlap == region.extent.against(winner.region.extent)
        and loss.reason is :no_rule | :drop_rule | :indivisible | :cannot_nest
        and gives_reason(rules, region.kind, loss)
    }
  }

  winner = try rivals
    .filter(rival => reason_to_drop(rules, region, rival.region) is not none)
    .min_by(rival => rival.id)
  reason = reason_to_drop(rules, region, winner.region) else panic("the winner has a reason")
  whole_loss(region, winner, reason)
}

fn reason_to_drop(rules: Rulebook, loser: Region, winner: Region) -> Reason<Size>? {
  action = rules.action(loser, winner) else {
    return if rules.would_nest_on_one_extent(loser, winner) { :cannot_nest } else { :no_rule }
  }

  match action {
    :drop => :drop_rule
    :trim if rules.kinds[loser.kind].is_indivisible => :indivisible
    :trim | :merge | :nest => none
  }
}

fn whole_loss(region: Region, winner: Survivor, reason: Reason<Size>) -> Loss<Size> {
  extent = region.extent
  overlap = extent.against(winner.region.extent)
  Loss { start: extent.start, end: extent.end, winner: rival_of(winner), overlap, reason }
}

fn rival_of(survivor: Survivor) -> Rival<Size> {
  Region { extent: Extent { start, end }, kind } = survivor.region
  Rival { start, end, kind, span: survivor.id }
}
