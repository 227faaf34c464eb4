// The terms that the claims in fate.stet are written in. None of this is compiled.
part of fate

pub spec fn Fate.is_in_order(self) -> Bool {
  @spans.strictly_sorted((a, b) => a < b) and @losses.sorted((a, b) => a.start < b.start)
}

internal spec fn Loss.has(self, position: Int) -> Bool { @start <= position < @end }

pub spec fn times_lost<K>(losses: [Loss<K>], position: Int) -> Int {
  losses.count(loss => loss.has(position))
}

pub spec fn times_held(pieces: [Extent], position: Int) -> Int {
  pieces.count(piece => piece.has(position))
}

// Each position of the extent is in just one piece or one loss.
pub spec fn is_split_into(extent: Extent, pieces: [Extent], losses: [Loss<Size>]) -> Bool {
  (every piece in pieces { extent.covers(piece) })
    and (every loss in losses { extent.start <= loss.start < loss.end <= extent.end })
    and every position: Int {
      times_held(pieces, position) + times_lost(losses, position) == Int(extent.has(position))
    }
}

// The winner overlaps what was lost, and covers it if it trimmed it, but only touches a sliver. The
// extents are those of whatever the loss names spans by, which is ids or positions.
internal spec fn Loss.is_true_to(self, extents: [Extent]) -> Bool {
  @winner.is_in(extents)
    and (if @reason is :too_short {
      @winner.end == @start or @end == @winner.start
    } else {
      @winner.start < @end and @start < @winner.end
    })
    and (if @reason is :trim_rule { @winner.start <= @start and @end <= @winner.end })
    and if @reason is :merge_blocked_by(blocker) { blocker.is_in(extents) }
}

spec fn Rival.is_in(self, extents: [Extent]) -> Bool {
  extents.get(@span) is some(home) and home.start <= @start < @end <= home.end
}

// Whether a loss has the overlap of the piece from start to end, and takes all of it unless it's a
// trim or a sliver.
internal spec fn Loss.befell(self, start: Int, end: Int) -> Bool {
  start <= @start < @end <= end
    and (@reason is :trim_rule | :too_short or start == @start and end == @end)
    and match @overlap {
      :same => start == @winner.start and end == @winner.end
      :inside =>
        @winner.start <= start and end <= @winner.end and end - start < @winner.end - @winner.start
      :around =>
        start <= @winner.start and @winner.end <= end and end - start > @winner.end - @winner.start
      :crosses =>
        start < @winner.start and end < @winner.end or @winner.start < start and @winner.end < end
    }
}

pub spec fn befell_part_of(loss: Loss<Size>, whole: Extent) -> Bool {
  opaque

  any start in whole.start..whole.end {
    any end in start + 1..=whole.end { loss.befell(start, end) }
  }
}

pub spec fn gives_reason(rules: Rulebook, loser: Size, loss: Loss<Size>) -> Bool {
  winner = loss.winner.kind
  match loss.reason {
    :no_rule => rules.is_silent(loser, loss.overlap, winner)
    :drop_rule => rules.says(:drop, loser, loss.overlap, winner)
    :trim_rule | :too_short =>
      rules.says(:trim, loser, loss.overlap, winner) and not rules.is_indivisible(loser)
    :indivisible => rules.says(:trim, loser, loss.overlap, winner) and rules.is_indivisible(loser)
    :cannot_nest => rules.cannot_nest(loser, loss.overlap, winner)
    :merge_blocked_by(_) => rules.says(:merge, loser, loss.overlap, winner)
  }
}

// Each piece is in its survivor, and each loss is to a survivor that's there.
pub spec fn Record.is_true_to(self, ground: [Extent]) -> Bool {
  @pieces.size == @survivors.size
    and (every at, id in @survivors { id < ground.size and ground[id].covers(@pieces[at]) })
    and every loss in @losses { loss.is_true_to(ground) }
}

// A candidate that lost nothing is in one piece.
pub spec fn Record.accounts_for(self, extent: Extent) -> Bool {
  is_split_into(extent, @pieces, @losses) and (@losses.size > 0 or @pieces == [extent])
}

// Whether two losses are the same, but the first names spans by position and the second by id.
internal spec fn is_renumbered(
  loss: Loss<Size>,
  first: Loss<Size>,
  placements: [Placement],
) -> Bool {
  loss.start == first.start
    and loss.end == first.end
    and loss.overlap == first.overlap
    and is_placed(loss.winner, first.winner, placements)
    and if first.reason is :merge_blocked_by(blocker) {
      loss.reason is :merge_blocked_by(moved) and is_placed(moved, blocker, placements)
    } else {
      loss.reason == first.reason
    }
}

spec fn is_placed(rival: Rival<Size>, first: Rival<Size>, placements: [Placement]) -> Bool {
  placements.get(first.span) is some(placement)
    and rival == Rival { ..first, span: placement.position }
}

// Whether two fates are the same, but the first gives kinds by name and the second by position.
pub spec fn is_named<K>(fate: Fate<K>, first: Fate<Size>, names: [K]) -> Bool {
  fate.outcome == first.outcome
    and fate.spans == first.spans
    and fate.losses.size == first.losses.size
    and (every at, loss in fate.losses { is_named_loss(loss, first.losses[at], names) })
    and every position: Int {
      times_lost(fate.losses, position) == times_lost(first.losses, position)
    }
}

pub spec fn is_named_loss<K>(loss: Loss<K>, first: Loss<Size>, names: [K]) -> Bool {
  loss.start == first.start
    and loss.end == first.end
    and loss.overlap == first.overlap
    and is_named_rival(loss.winner, first.winner, names)
    and match first.reason {
      :no_rule => loss.reason is :no_rule
      :drop_rule => loss.reason is :drop_rule
      :trim_rule => loss.reason is :trim_rule
      :indivisible => loss.reason is :indivisible
      :cannot_nest => loss.reason is :cannot_nest
      :too_short => loss.reason is :too_short
      :merge_blocked_by(blocker) =>
        loss.reason is :merge_blocked_by(rival) and is_named_rival(rival, blocker, names)
    }
}

spec fn is_named_rival<K>(rival: Rival<K>, first: Rival<Size>, names: [K]) -> Bool {
  rival.start == first.start
    and rival.end == first.end
    and rival.span == first.span
    and first.kind < names.size
    and identical(rival.kind, names[first.kind])
}
