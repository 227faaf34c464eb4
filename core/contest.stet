// Settles one candidate against the stronger ones that have survived.
import ./board { Board, Survivor }
import ./fate { Fate, Loss, Reason }
import ./precedence { Contender }
import ./rulebook { Region, Rulebook }

// Puts whatever survives of a contender on the board. Its fate names survivors by their ids.
pub fn enter(edit board: Board, contender: Contender) -> Fate {
  region = contender.region
  if fatal_loss(board.rules, region, board.overlapping(region.extent)) is some(loss) {
    return Fate { outcome: :dropped, spans: [], losses: [loss] }
  }

  Fate { outcome: :kept, spans: [board.add(region, contender.score)], losses: [] }
}

// Returns the loss of the whole region to the strongest rival that drops it, if any does.
fn fatal_loss(rules: Rulebook, region: Region, rivals: [Survivor]) -> Loss? {
  winner = try rivals
    .filter(rival => reason_to_drop(rules, region, rival.region) is not none)
    .min_by(rival => rival.id)
  whole_loss(region, winner, try reason_to_drop(rules, region, winner.region))
}

fn reason_to_drop(rules: Rulebook, loser: Region, winner: Region) -> Reason? {
  action = rules.action(loser, winner) else return :no_rule
  match action {
    :drop | :trim | :merge => :drop_rule
    :nest => none
  }
}

fn whole_loss(region: Region, winner: Survivor, reason: Reason) -> Loss {
  extent = region.extent
  overlap = extent.against(winner.region.extent)
  Loss { start: extent.start, end: extent.end, winner: winner.id, overlap, reason }
}
