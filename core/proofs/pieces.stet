// Lemmas that follow each survivor's pieces as the board changes.
part of board

// Whether these are the pieces and their homes once a span has replaced some survivors.
spec fn Board.leads_to(
  self,
  span: Survivor,
  replaced: Set<Size>,
  arrivals: [Arrival],
  homes: [Size],
) -> Bool {
  @can_replace(span, replaced)
    and @arrivals.is_prefix_of(arrivals)
    and homes.size == arrivals.size
    and every id, home in @homes {
      homes[id] == if replaced.has(home) { span.id } else { home }
    }
}

proof fn Board.keeps_its_pieces(
  self,
  extent: Extent,
  from: Size,
  to: Size,
  arrivals: [Arrival],
  homes: [Size],
) {
  require @arrivals.is_prefix_of(arrivals), homes.size == arrivals.size
  require every id, home in @homes { home != from or homes[id] == to }
  require is_made_of(@rules, extent, from, @arrivals, @homes)
  claim is_made_of(@rules, extent, to, arrivals, homes)

  prove every last in extent.start..extent.end {
    every next in extent.start..extent.end {
      if is_bridge(@rules, last, next, from, @arrivals, @homes) {
        is_bridge(@rules, last, next, to, arrivals, homes)
      }
    }
  }
}

proof fn Board.merger_is_made_of_its_pieces(
  self,
  span: Survivor,
  replaced: Set<Size>,
  link: Extent,
  arrivals: [Arrival],
  homes: [Size],
) {
  require @leads_to(span, replaced, arrivals, homes), @is_union(span, replaced, link)
  require is_made_of(@rules, link, span.id, arrivals, homes)
  claim is_made_of(@rules, span.region.extent, span.id, arrivals, homes)

  whole = span.region.extent
  prove every position in whole.start..whole.end {
    is_carried(@rules, position, whole, span.id, arrivals, homes)
  } by {
    prove every id in replaced {
      if @at(id) is some(member) and member.region.extent.carries(position, whole) {
        is_carried(@rules, position, whole, span.id, arrivals, homes)
      }
    } by {
      @keeps_its_pieces(@ground[id], id, span.id, arrivals, homes)
    }
  }
}

proof fn Board.newcomer_fits_in(
  self,
  span: Survivor,
  replaced: Set<Size>,
  arrival: Arrival,
  homes: [Size],
) {
  spec arrivals = @arrivals + [arrival]
  spec id = @arrivals.size

  require @leads_to(span, replaced, arrivals, homes), homes[id] == span.id
  require @welcomes(span, replaced, arrival.contender.region.kind)

  claim is_made_of(@rules, arrival.extent, span.id, arrivals, homes)
  claim span.id == id or merged_by_rule(@rules, id, arrivals, homes)
}

// No bridge can be at either end of an extent.
proof fn ends_are_pieces(
  rules: Rulebook,
  extent: Extent,
  home: Size,
  arrivals: [Arrival],
  homes: [Size],
) {
  require is_made_of(rules, extent, home, arrivals, homes)
  claim has_piece_at(extent.start, home, arrivals, homes)
  claim has_piece_at(extent.end - 1, home, arrivals, homes)
}

proof fn Board.seam_is_a_bridge(
  self,
  span: Survivor,
  replaced: Set<Size>,
  seam: Extent,
  homes: [Size],
) {
  require @leads_to(span, replaced, @arrivals, homes), @is_seam(seam, replaced)
  claim is_made_of(@rules, seam, span.id, @arrivals, homes)

  prove every id in replaced {
    homes[id] == span.id
      and has_piece_at(@ground[id].start, span.id, @arrivals, homes)
      and has_piece_at(@ground[id].end - 1, span.id, @arrivals, homes)
  } by {
    @keeps_its_pieces(@ground[id], id, span.id, @arrivals, homes)
    ends_are_pieces(@rules, @ground[id], span.id, @arrivals, homes)
  }

  prove is_bridge(@rules, seam.start, seam.end - 1, span.id, @arrivals, homes)
}

proof fn Board.others_keep_their_pieces(
  self,
  span: Survivor,
  replaced: Set<Size>,
  arrivals: [Arrival],
  homes: [Size],
) {
  require @leads_to(span, replaced, arrivals, homes)
  claim every id, slot in @slots {
    if slot is :standing(survivor) and not replaced.has(id) {
      is_made_of(@rules, survivor.region.extent, id, arrivals, homes)
    }
  } by {
    @keeps_its_pieces(@ground[id], id, id, arrivals, homes)
  }
}

proof fn Board.merges_keep_their_rules(
  self,
  span: Survivor,
  replaced: Set<Size>,
  arrivals: [Arrival],
  homes: [Size],
) {
  require @leads_to(span, replaced, arrivals, homes), @follows_rules(span, replaced)
  claim every id in 0..@homes.size {
    homes[id] == id or merged_by_rule(@rules, id, arrivals, homes)
  } by {
    unfold merged_by_rule(@rules, id, @arrivals, @homes)
    cases replaced.has(id)
  }
}

// Two pieces of one contender may merge, so this follows the rules back to a stronger contender.
pub proof fn Board.piece_has_stronger_host(self, id: Int) {
  require 0 <= id < @arrivals.size

  spec contender = @arrivals[id].contender

  decreases id

  claim contender == @arrivals[@homes[id]].contender or any host, arrival in @arrivals {
    @homes[host] == @homes[id]
      and arrival.contender.beats(contender)
      and @rules.lets_merge(contender.region.kind, arrival.contender.region.kind)
  }

  prove every host in 0..id {
    if @homes[host] == @homes[id] and @arrivals[host].contender == contender {
      contender == @arrivals[@homes[id]].contender or any other, arrival in @arrivals {
        @homes[other] == @homes[id]
          and arrival.contender.beats(contender)
          and @rules.lets_merge(contender.region.kind, arrival.contender.region.kind)
      }
    }
  } by {
    @piece_has_stronger_host(host)
  }
}
