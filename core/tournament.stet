// Settles all the contenders, one after another.
import ./board { Board, Survivor, all_get_along }
import ./contest
import ./fate { Fate, Record }
import ./precedence { Contender }
import ./rulebook { Rulebook }

// The survivors are in reading order, and the fates name them by their positions in it.
pub data Results { survivors: List<Survivor>, fates: Map<Contender, Fate> }

// The contenders have to be ranked, from the strongest to the weakest.
pub fn run(rules: Rulebook, contenders: [Contender]) -> Results {
  claim all_get_along(rules, result.survivors)

  var board = Board(rules), records = List<Record>()
  for contender in contenders {
    invariant identical(board.rules, rules)

    records.push(contest.enter(edit board, contender))
  }

  survivors = board.in_reading_order()
  placements = board.placements_in(survivors)
  var fates = Map<Contender, Fate>()
  for at, record in records { fates[contenders[at]] = record.fate(placements) }
  Results { survivors, fates }
}
