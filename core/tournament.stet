// Settles all the contenders, one after another.
part proofs/results

import ./board { Board, Placement, Survivor, is_in_reading_order, is_within }
import ./contest
import ./extent { Extent }
import ./fate { Fate, Record, times_held, times_lost }
import ./precedence { Contender }
import ./rulebook { Rulebook }

// The survivors are in reading order, and the fates name them by their positions in it.
pub data Results { survivors: List<Survivor>, fates: Map<Contender, Fate> }

pub fn run(rules: Rulebook, contenders: [Contender]) -> Results {
  proved require contenders.strictly_sorted((a, b) => a.key() < b.key())
  claim is_in_reading_order(rules, result.survivors)
  claim every contender, fate in result.fates { is_fair(rules, contender, fate, result.survivors) }
  claim every contender, fate in result.fates {
    accounts_for(contender.region.extent, fate, extents_of(result.survivors))
  }

  var board = Board(rules), records = List<Record>()
  for at, contender in contenders {
    invariant identical(board.rules, rules) and records.size == at
    invariant every arrival in board.arrivals { contenders[..at].has(arrival.contender) }
    invariant every i, record in records {
      record.is_true_to(board.ground)
        and record.accounts_for(contenders[i].region.extent)
        and if rules.is_indivisible(contenders[i].region.kind) {
          record.survivors.is_empty() or record.losses.is_empty()
        }
    }

    records.push(contest.enter(edit board, contender))
  }

  survivors = board.in_reading_order()
  placements = board.placements_in(survivors)
  var fates = Map<Contender, Fate>()
  for at, record in records {
    invariant every contender, fate in fates {
      is_fair(rules, contender, fate, survivors)
        and accounts_for(contender.region.extent, fate, extents_of(survivors))
    }

    fate = record.fate(placements)
    proof nothing_goes_missing(
      contenders[at].region.extent,
      record,
      board.ground,
      placements,
      extents_of(survivors),
    )
    fates[contenders[at]] = fate
  }

  Results { survivors, fates }
}

pub spec fn is_fair(
  rules: Rulebook,
  contender: Contender,
  fate: Fate,
  survivors: [Survivor],
) -> Bool {
  match fate.outcome {
    :kept | :merged => fate.losses.is_empty()
      and fate.spans is [at]
      and is_within(contender.region.extent, survivors, at)
    :trimmed => fate.spans.size > 0
      and fate.losses.size > 0
      and not rules.is_indivisible(contender.region.kind)
    :dropped => fate.spans.is_empty() and fate.losses.size > 0
  }
}

pub spec fn extents_of(survivors: [Survivor]) -> [Extent] {
  survivors.map(survivor => survivor.region.extent)
}

// Each position of the extent is lost once, or else is in one of the fate's spans.
pub spec fn accounts_for(extent: Extent, fate: Fate, spans: [Extent]) -> Bool {
  opaque

  fate.is_in_order()
    and (every at in fate.spans { at < spans.size and spans[at].overlaps(extent) })
    and (every loss in fate.losses {
      extent.start <= loss.start < loss.end <= extent.end and loss.is_true_to(spans)
    })
    and every position in extent.start..extent.end {
      times_lost(fate.losses, position) == 1
        or times_lost(fate.losses, position) == 0
          and any at in fate.spans { spans[at].has(position) }
    }
}
