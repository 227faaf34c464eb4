// Decides whether a piece of a candidate is dropped whole, and why.
import ./board { Survivor }
import ./fate { Loss, Reason, gives_reason, rival_of }
import ./rulebook { Region, Rulebook }

// Returns the loss of the whole region to the strongest of the others that drops it, if any does.
pub fn fatal_loss(rules: Rulebook, region: Region, others: [Survivor]) -> Loss<Size>? {
  claim if result is some(loss) {
    any winner in others {
      loss.start == region.extent.start
        and loss.end == region.extent.end
        and loss.winner == rival_of(winner)
        and loss.overlap == region.extent.against(winner.region.extent)
        and loss.reason is :no_rule | :drop_rule | :indivisible | :cannot_nest
        and gives_reason(rules, region.kind, loss)
    }
  }

  winner = try others
    .filter(other => reason_to_drop(rules, region, other.region) is not none)
    .min_by(other => other.id)
  reason = reason_to_drop(rules, region, winner.region) else panic("the winner has a reason")
  whole_loss(region, winner, reason)
}

fn reason_to_drop(rules: Rulebook, loser: Region, winner: Region) -> Reason<Size>? {
  action = rules.action(loser, winner) else {
    return if rules.would_nest_on_one_extent(loser, winner) { :cannot_nest } else { :no_rule }
  }

  match action {
    :drop => :drop_rule
    :trim if rules.kinds[loser.kind].is_indivisible => :indivisible
    :trim | :merge | :nest => none
  }
}

pub fn whole_loss(region: Region, winner: Survivor, reason: Reason<Size>) -> Loss<Size> {
  extent = region.extent
  overlap = extent.against(winner.region.extent)
  Loss { start: extent.start, end: extent.end, winner: rival_of(winner), overlap, reason }
}
