// Settles all the contenders, one after another.
part terms/tournament, proofs/results, proofs/replay

import ./board {
  Arrival, Board, Placement, Survivor, has_piece_at, is_bridge, is_in_reading_order, is_made_of,
  is_within,
}
import ./contest
import ./extent { Extent }
import ./fate {
  Fate, Loss, Outcome, Record, befell_part_of, gives_reason, is_renumbered, times_held, times_lost,
}
import ./gaps { are_gaps_of, gaps_are_unique, gaps_in, is_supplied }
import ./precedence { Contender, is_ranked }
import ./rulebook { Rulebook }
import ./trim { are_cleared, fate_is_cleared, is_cleared }

// The survivors are in reading order, and the fates name them by their positions in it.
pub data Results {
  survivors: List<Survivor>,
  gaps: List<List<Extent>>,  // Those of each survivor.
  fates: Map<Contender, Fate<Size>>,
  leads: ProofOnly<List<Contender>>,  // The strongest contender in each survivor.
}

// The board that the contenders left, and each one's record.
data Played {
  board: Board,
  records: List<Record>,
  boards: ProofOnly<List<Board>>,  // The board before each contender, and after the last.
}

pub fn run(rules: Rulebook, contenders: [Contender]) -> Results {
  proved require is_ranked(contenders)
  claim is_in_reading_order(rules, result.survivors)
  claim every contender, _ in result.fates { contenders.has(contender) }
  claim every contender, fate in result.fates { is_fair(rules, contender, fate, result.survivors) }
  claim every contender, fate in result.fates {
    accounts_for(contender.region.extent, fate, extents_of(result.survivors))
  }

  claim every contender, fate in result.fates {
    least_length = rules.least_length(contender.region.kind)
    is_cleared(contender.region.extent, least_length, fate, extents_of(result.survivors))
  }

  claim every at, survivor in result.survivors {
    was_found(rules, survivor.region.extent, at, result.fates)
  }

  claim result.gaps.size == result.survivors.size
  claim every at, survivor in result.survivors {
    are_gaps_of(result.gaps[at], survivor.region.extent, at, result.fates)
  }

  claim result.leads.size == result.survivors.size
  claim every at, survivor in result.survivors {
    is_led_by(survivor, at, result.leads[at], result.fates)
  }

  claim every contender, fate in result.fates {
    every loss in fate.losses {
      is_deserved(rules, contender, loss, result.fates, result.leads)
    }
  }

  claim every contender, fate in result.fates {
    every at in fate.spans {
      result.leads.get(at) == contender or was_merged_by_rule(rules, contender, at, result.fates)
    }
  }

  claim play(rules, contenders) returns _
    and are_read_from(play(rules, contenders), contenders, result)

  played = play(rules, contenders)
  survivors = played.board.in_reading_order()
  placements = played.board.placements_in(survivors)
  fates = fates_of(contenders, played.records, placements)
  spec ending = Ending { contenders, played, survivors, placements, fates }
  proof ending.fates_are_fair()
  proof ending.slivers_are_cleared()
  proof ending.spans_were_found()
  proof ending.spans_are_led()
  proof ending.losses_are_deserved()
  proof ending.merges_follow_rules()
  gaps = if rules.has_joins() {
    gaps_in(survivors.map(survivor => survivor.region.extent), fates)
  } else {
    proof no_joins_no_gaps(rules, survivors, fates)
    List.filled(survivors.size, List<Extent>())
  }

  Results { survivors, gaps, fates, leads: proof_only(ending.leads()) }
}

fn play(rules: Rulebook, contenders: [Contender]) -> Played {
  proved require is_ranked(contenders)
  claim identical(result.board.rules, rules)
    and is_history(contenders, result.board, result.records)
  claim result.is_replay_of(rules, contenders)

  var board = Board(rules), records = List<Record>()
  spec var boards: [Board] = [board]
  for at, contender in contenders {
    spec so_far = Played { board, records, boards: proof_only(boards) }

    invariant identical(board.rules, rules) and is_history(contenders[..at], board, records)
    invariant so_far.is_replay_of(rules, contenders[..at])

    records.push(contest.enter(edit board, contender))
    prove is_turn(boards[at], contender, records[at], board)

    spec boards = boards + [board]
  }

  Played { board, records, boards: proof_only(boards) }
}

fn fates_of(
  contenders: [Contender],
  records: [Record],
  placements: [Placement],
) -> Map<Contender, Fate<Size>> {
  proved require is_ranked(contenders) and records.size == contenders.size
  claim are_fates_of(result, contenders, records, placements)

  var fates = Map<Contender, Fate<Size>>()
  for at, record in records {
    invariant are_fates_of(fates, contenders[..at], records[..at], placements)

    fates[contenders[at]] = record.fate(placements)
  }

  fates
}
