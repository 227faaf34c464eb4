// The terms that the claims in board.stet are written in. None of this is compiled.
part of board

// The piece of a contender that an id was given out for.
pub spec data Arrival { contender: Contender, extent: Extent }

pub spec fn Survivor.takes_after(self, contender: Contender) -> Bool {
  @region.kind == contender.region.kind and @score == contender.score
}

pub spec fn none_is_beaten(arrivals: [Arrival], contender: Contender) -> Bool {
  every arrival in arrivals { not contender.beats(arrival.contender) }
}

// Whether an extent is made of the pieces that have this home, and of bridges between them.
pub spec fn is_made_of(
  rules: Rulebook,
  extent: Extent,
  home: Int,
  arrivals: [Arrival],
  homes: [Size],
) -> Bool {
  opaque

  every position in extent.start..extent.end {
    is_carried(rules, position, extent, home, arrivals, homes)
  }
}

pub spec fn is_carried(
  rules: Rulebook,
  position: Int,
  extent: Extent,
  home: Int,
  arrivals: [Arrival],
  homes: [Size],
) -> Bool {
  (any id, arrival in arrivals {
    homes.get(id) == home and arrival.extent.carries(position, extent)
  })
    or any last in extent.start..=position {
      any next in position + 1..extent.end { is_bridge(rules, last, next, home, arrivals, homes) }
    }
}

// Whether pieces with this home have both positions, and two have a rule to join across what's
// between those.
pub spec fn is_bridge(
  rules: Rulebook,
  last: Int,
  next: Int,
  home: Int,
  arrivals: [Arrival],
  homes: [Size],
) -> Bool {
  opaque

  has_piece_at(last, home, arrivals, homes)
    and has_piece_at(next, home, arrivals, homes)
    and any i, a in arrivals {
      any j, b in arrivals {
        homes.get(i) == home
          and homes.get(j) == home
          and rules.lets_bridge(a.contender.region.kind, b.contender.region.kind, next - last - 1)
      }
    }
}

pub spec fn has_piece_at(position: Int, home: Int, arrivals: [Arrival], homes: [Size]) -> Bool {
  any id, arrival in arrivals { homes.get(id) == home and arrival.extent.has(position) }
}

// Whether a piece has a rule to merge with an earlier one in its survivor.
pub spec fn merged_by_rule(rules: Rulebook, id: Int, arrivals: [Arrival], homes: [Size]) -> Bool {
  opaque

  0 <= id < arrivals.size and id < homes.size and any host in 0..id {
    homes[host] == homes[id]
      and rules.lets_merge(arrivals[id].contender.region.kind, arrivals[host].contender.region.kind)
  }
}

pub spec fn Board.at(self, id: Int) -> Survivor? {
  if 0 <= id < @slots.size and @slots[id] is :standing(survivor) { survivor } else { none }
}

// Whether a span covers some survivors, and has the lowest of their ids and the next one.
pub spec fn Board.can_replace(self, span: Survivor, replaced: Set<Size>) -> Bool {
  (span.id == @next_id() or replaced.has(span.id)) and every id in replaced {
    span.id <= id and @at(id) is some(other) and span.region.extent.covers(other.region.extent)
  }
}

// Whether a span is made of the survivors that it would replace and one more extent, which is a
// newcomer's or a seam.
pub spec fn Board.is_union(self, span: Survivor, replaced: Set<Size>, link: Extent) -> Bool {
  whole = span.region.extent
  whole.covers(link) and every position in whole.start..whole.end {
    link.carries(position, whole) or any id in replaced {
      @at(id) is some(member) and member.region.extent.carries(position, whole)
    }
  }
}

// Whether an extent runs from the last position of one of these survivors to the first of another,
// and the two have a rule to join across that gap.
pub spec fn Board.is_seam(self, seam: Extent, members: Set<Size>) -> Bool {
  any i in members {
    any j in members {
      @at(i) is some(left)
        and @at(j) is some(right)
        and left.region.extent.end == seam.start + 1
        and right.region.extent.start == seam.end - 1
        and seam.end - seam.start >= 2
        and @rules.lets_bridge(left.region.kind, right.region.kind, seam.end - seam.start - 2)
    }
  }
}

// Whether the survivors that a span would replace each have a rule to merge with a stronger one of
// them, apart from the strongest.
pub spec fn Board.follows_rules(self, span: Survivor, replaced: Set<Size>) -> Bool {
  every id in replaced {
    span.id == id or @at(id) is some(member) and @has_host(id, member.region.kind, replaced)
  }
}

// Whether a newcomer of this kind stands alone, or has a rule to merge with one of the survivors.
pub spec fn Board.welcomes(self, span: Survivor, replaced: Set<Size>, kind: Size) -> Bool {
  span.id == @next_id() or @has_host(@next_id(), kind, replaced)
}

spec fn Board.has_host(self, id: Size, kind: Size, hosts: Set<Size>) -> Bool {
  any host in hosts {
    host < id and @at(host) is some(other) and @rules.lets_merge(kind, other.region.kind)
  }
}

// If this holds across a change, no survivor has lost anything.
pub spec fn only_grew(before: [Extent], after: [Extent]) -> Bool {
  before.size <= after.size and every id, extent in before { after[id].covers(extent) }
}

// Whether nothing has changed but how crowds are searched.
pub spec fn Board.was_only_tuned(self, before: Board) -> Bool {
  identical(@indexes, Indexes { ..before.indexes, for_crowds: @indexes.for_crowds })
    and identical(self, Board { ..before, indexes: @indexes })
}

// Whether a list has all the survivors, and nothing else.
pub spec fn Board.is_listed_by(self, order: [Survivor]) -> Bool {
  (every survivor in order { @at(survivor.id) == survivor }) and every id in 0..@next_id() {
    if @at(id) is some(survivor) { order.has(survivor) }
  }
}

// Whether a region gets along with every survivor, apart from those that it would replace.
pub spec fn Board.has_room_for(self, region: Region, replaced: Set<Size>) -> Bool {
  every id in 0..@next_id() {
    if @at(id) is some(other) and not replaced.has(id) { @rules.get_along(region, other.region) }
  }
}

pub spec fn is_within(extent: Extent, survivors: [Survivor], position: Int) -> Bool {
  0 <= position < survivors.size and survivors[position].region.extent.covers(extent)
}

spec fn all_get_along(rules: Rulebook, survivors: [Survivor]) -> Bool {
  every i, a in survivors {
    every j, b in survivors { i == j or rules.get_along(a.region, b.region) }
  }
}

// Each survivor ends before each later one starts, or else holds it.
pub spec fn is_in_reading_order(rules: Rulebook, survivors: [Survivor]) -> Bool {
  every j, later in survivors {
    every earlier in survivors[..j] {
      earlier.region.extent.end <= later.region.extent.start
        or rules.can_hold(earlier.region, later.region)
    }
  }
}
