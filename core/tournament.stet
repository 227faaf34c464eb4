// Settles all the contenders, one after another.
import ./board { Board, Survivor, is_in_reading_order, is_within }
import ./contest
import ./fate { Fate, Record }
import ./precedence { Contender }
import ./rulebook { Rulebook }

// The survivors are in reading order, and the fates name them by their positions in it.
pub data Results { survivors: List<Survivor>, fates: Map<Contender, Fate> }

// The contenders have to be ranked, from the strongest to the weakest.
pub fn run(rules: Rulebook, contenders: [Contender]) -> Results {
  claim is_in_reading_order(rules, result.survivors)
  claim every contender, fate in result.fates { is_fair(rules, contender, fate, result.survivors) }

  var board = Board(rules), records = List<Record>()
  for at, contender in contenders {
    invariant identical(board.rules, rules) and records.size == at
    invariant every i, record in records {
      record.is_true_to(contenders[i].region.extent, board.ground)
        and if rules.is_indivisible(contenders[i].region.kind) {
          record.survivors.is_empty() or record.losses.is_empty()
        }
    }

    records.push(contest.enter(edit board, contender))
  }

  survivors = board.in_reading_order()
  placements = board.placements_in(survivors)
  var fates = Map<Contender, Fate>()
  for at, record in records { fates[contenders[at]] = record.fate(placements) }

  Results { survivors, fates }
}

pub spec fn is_fair(
  rules: Rulebook,
  contender: Contender,
  fate: Fate,
  survivors: [Survivor],
) -> Bool {
  match fate.outcome {
    :kept | :merged => fate.losses.is_empty()
      and fate.spans is [at]
      and is_within(contender.region.extent, survivors, at)
    :trimmed => fate.losses.size > 0 and not rules.is_indivisible(contender.region.kind)
    :dropped => fate.losses.size > 0
  }
}
