// The terms that the claims in tournament.stet are written in. None of this is compiled.
part of tournament

spec fn are_fates_of(
  fates: Map<Contender, Fate<Size>>,
  contenders: [Contender],
  records: [Record],
  placements: [Placement],
) -> Bool {
  records.size == contenders.size
    and (every contender, _ in fates { contenders.has(contender) })
    and every at, record in records {
      record.fate(placements) returns _ and fates.get(contenders[at]) == record.fate(placements)
    }
}

// Each record is true of its contender, and each piece on the board is in one of them.
spec fn is_history(contenders: [Contender], board: Board, records: [Record]) -> Bool {
  records.size == contenders.size
    and (every at, record in records { is_record_of(contenders[at], board, record) })
    and every id, arrival in board.arrivals {
      any at, record in records {
        contenders[at] == arrival.contender and record.survivors.has(id)
      }
    }
}

spec fn is_record_of(contender: Contender, board: Board, record: Record) -> Bool {
  least_length = board.rules.least_length(contender.region.kind)
  record.is_true_to(board.ground)
    and record.accounts_for(contender.region.extent)
    and are_cleared(contender.region.extent, least_length, record.pieces, record.losses)
    and (every at, id in record.survivors {
      board.arrivals.get(id) == Arrival { contender, extent: record.pieces[at] }
    })
    and (every loss in record.losses {
      contest.is_deserved(board.rules, contender, loss, board.arrivals)
    })
    and if board.rules.is_indivisible(contender.region.kind) {
      record.survivors.is_empty() or record.losses.is_empty()
    }
}

pub spec fn is_fair(
  rules: Rulebook,
  contender: Contender,
  fate: Fate<Size>,
  survivors: [Survivor],
) -> Bool {
  match fate.outcome {
    :kept | :merged => fate.losses.is_empty()
      and fate.spans is [at]
      and is_within(contender.region.extent, survivors, at)
    :trimmed => fate.spans.size > 0
      and fate.losses.size > 0
      and not rules.is_indivisible(contender.region.kind)
    :dropped => fate.spans.is_empty() and fate.losses.size > 0
  }
}

pub spec fn extents_of(survivors: [Survivor]) -> [Extent] {
  survivors.map(survivor => survivor.region.extent)
}

// Each position of the extent is lost once, or else is in one of the fate's spans.
pub spec fn accounts_for(extent: Extent, fate: Fate<Size>, spans: [Extent]) -> Bool {
  opaque

  fate.is_in_order()
    and (every at in fate.spans { at < spans.size and spans[at].overlaps(extent) })
    and (every loss in fate.losses {
      extent.start <= loss.start < loss.end <= extent.end and loss.is_true_to(spans)
    })
    and every position in extent.start..extent.end {
      times_lost(fate.losses, position) == 1
        or times_lost(fate.losses, position) == 0
          and any at in fate.spans { spans[at].has(position) }
    }
}

// Each position of the span at this place in the forest comes from a contender that's in the span,
// and that didn't lose that position, or else it's on a bridge between two positions that do.
pub spec fn was_found(
  rules: Rulebook,
  span: Extent,
  at: Size,
  fates: Map<Contender, Fate<Size>>,
) -> Bool {
  opaque

  every position in span.start..span.end {
    (any contender, fate in fates {
      fate.spans.has(at)
        and contender.region.extent.carries(position, span)
        and times_lost(fate.losses, position) == 0
    })
      or any last in span.start..=position {
        any next in position + 1..span.end { is_bridged(rules, last, next, at, fates) }
      }
  }
}

// What board.is_bridge says of pieces, said of the contenders in a span.
pub spec fn is_bridged(
  rules: Rulebook,
  last: Int,
  next: Int,
  at: Size,
  fates: Map<Contender, Fate<Size>>,
) -> Bool {
  opaque

  is_supplied(last, at, fates) and is_supplied(next, at, fates) and any a, first in fates {
    any b, second in fates {
      first.spans.has(at)
        and second.spans.has(at)
        and rules.lets_bridge(a.region.kind, b.region.kind, next - last - 1)
    }
  }
}

// The span takes after the strongest contender in it. Any other that lost nothing is merged.
pub spec fn is_led_by(
  span: Survivor,
  at: Size,
  lead: Contender,
  fates: Map<Contender, Fate<Size>>,
) -> Bool {
  span.takes_after(lead)
    and (fates.get(lead) is some(led) and led.spans.has(at))
    and every other, fate in fates {
      if fate.spans.has(at) {
        not other.beats(lead) and fate.outcome != if other == lead { :merged } else { :kept }
      }
    }
}

// What contest.is_deserved says of ids, said of the spans that they ended up in.
pub spec fn is_deserved(
  rules: Rulebook,
  loser: Contender,
  loss: Loss<Size>,
  fates: Map<Contender, Fate<Size>>,
  leads: [Contender],
) -> Bool {
  opaque

  (leads.get(loss.winner.span) is some(lead) and lead.beats(loser))
    and (any rival, fate in fates {
      rival.beats(loser)
        and fate.spans.has(loss.winner.span)
        and rival.region.kind == loss.winner.kind
    })
    and befell_part_of(loss, loser.region.extent)
    and gives_reason(rules, loser.region.kind, loss)
    and (loss.reason is :too_short or any rival, _ in fates {
      rival.beats(loser)
        and loss.start < rival.region.extent.end
        and (rival.region.extent.start < loss.end
          or could_bridge(rules, rival.region.extent.start - loss.start, fates))
    })
    and if loss.reason is :merge_blocked_by(rival) {
      leads.get(rival.span) is some(blocker) and not loser.beats(blocker)
    }
}

pub spec fn could_bridge(rules: Rulebook, length: Int, fates: Map<Contender, Fate<Size>>) -> Bool {
  opaque

  any a, _ in fates {
    any b, _ in fates { rules.lets_bridge(a.region.kind, b.region.kind, length) }
  }
}

pub spec fn was_merged_by_rule(
  rules: Rulebook,
  contender: Contender,
  at: Size,
  fates: Map<Contender, Fate<Size>>,
) -> Bool {
  opaque

  any host, fate in fates {
    fate.spans.has(at)
      and host.beats(contender)
      and rules.lets_merge(contender.region.kind, host.region.kind)
  }
}
