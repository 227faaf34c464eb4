// Compares two tournaments, of which the second leaves out some contenders that the first dropped.
part of tournament

// A claim can't call a function that edits its argument, so it calls this instead. This returns
// whenever `enter` does.
fn entered(board: Board, contender: Contender) -> (Record, Board) {
  proved require every arrival in board.arrivals { arrival.contender.beats(contender) }

  var after = copy board
  record = contest.enter(edit after, contender)
  (record, after)
}

spec fn is_turn(before: Board, contender: Contender, record: Record, after: Board) -> Bool {
  opaque

  (every arrival in before.arrivals { arrival.contender.beats(contender) })
    and entered(before, contender) returns _
    and identical(entered(before, contender), (record, after))
    and if record.survivors.is_empty() { identical(after, before) }
}

spec fn Played.is_replay_of(self, rules: Rulebook, contenders: [Contender]) -> Bool {
  @records.size == contenders.size
    and @boards.size == contenders.size + 1
    and identical(@boards[0], Board(rules))
    and identical(@boards[contenders.size], @board)
    and every at, contender in contenders {
      is_turn(@boards[at], contender, @records[at], @boards[at + 1])
    }
}

// The results depend on nothing but the last board and the records.
spec fn are_read_from(played: Played, contenders: [Contender], results: Results) -> Bool {
  board = played.board
  board.in_reading_order() returns _
    and results.survivors == board.in_reading_order()
    and board.is_listed_by(results.survivors)
    and board.placements_in(results.survivors) returns _
    and are_fates_of(
      results.fates,
      contenders,
      played.records,
      board.placements_in(results.survivors),
    )
}

pub proof fn dropped_contenders_change_nothing(
  rules: Rulebook,
  all: [Contender],
  fewer: [Contender],
) {
  require is_ranked(all), is_ranked(fewer), every each in fewer { all.has(each) }
  claim if run(rules, all) returns first
      and run(rules, fewer) returns second
      and every each in all {
        fewer.has(each) or first.fates.get(each)?.outcome == Outcome.dropped
      } {
    first.survivors == second.survivors
      and first.gaps == second.gaps
      and every each in fewer { first.fates.get(each) == second.fates.get(each) }
  }

  if run(rules, all) returns first
      and run(rules, fewer) returns second
      and play(rules, all) returns a
      and play(rules, fewer) returns b
      and every each in all {
        fewer.has(each) or first.fates.get(each)?.outcome == Outcome.dropped
      } {
    stay_in_step(rules, all, fewer, a, b, 0, 0)
    prove first.survivors == second.survivors
    prove every each in fewer { first.fates.get(each) == second.fates.get(each) }
    prove every at, survivor in first.survivors { first.gaps[at] == second.gaps[at] } by {
      span = survivor.region.extent
      gaps_are_unique(first.gaps[at], second.gaps[at], span, at, first.fates, second.fates)
    }
  }
}

// If the boards are the same after i and j turns, the rest of the two tournaments is the same.
proof fn stay_in_step(
  rules: Rulebook,
  all: [Contender],
  fewer: [Contender],
  a: Played,
  b: Played,
  i: Int,
  j: Int,
) {
  require is_ranked(all), is_ranked(fewer), a.is_replay_of(rules, all), b.is_replay_of(rules, fewer)
  require 0 <= i <= all.size, 0 <= j <= fewer.size, identical(a.boards[i], b.boards[j])
  require every l in j..fewer.size {
    any k in i..all.size { all[k] == fewer[l] }
  }

  require every k in i..all.size {
    a.records[k].survivors.is_empty() or any l in j..fewer.size { all[k] == fewer[l] }
  }

  decreases all.size - i
  claim identical(a.board, b.board)
  claim every k in i..all.size {
    every l in j..fewer.size {
      if all[k] == fewer[l] { identical(a.records[k], b.records[l]) }
    }
  }

  if i < all.size {
    unfold is_turn(a.boards[i], all[i], a.records[i], a.boards[i + 1])
    if j < fewer.size and all[i] == fewer[j] {
      stay_in_step(rules, all, fewer, a, b, i + 1, j + 1)
    } else {
      stay_in_step(rules, all, fewer, a, b, i + 1, j)
    }
  }
}
