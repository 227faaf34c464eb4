// Lemmas that follow each survivor's pieces as the board changes.
part of board

proof fn Board.merger_is_made_of_its_pieces(
  self,
  span: Survivor,
  replaced: Set<Size>,
  arrival: Arrival,
  homes: [Size],
) {
  require @can_replace(span, replaced), @is_union(span, replaced, arrival.extent)
  require homes.size == @homes.size + 1, homes[@homes.size] == span.id
  require every id, home in @homes {
    if replaced.has(home) { homes[id] == span.id }
  }

  claim is_made_of(span.region.extent, span.id, @arrivals + [arrival], homes)

  arrivals = @arrivals + [arrival]
  prove arrivals[@homes.size] == arrival
}

proof fn Board.others_keep_their_pieces(
  self,
  replaced: Set<Size>,
  arrival: Arrival,
  homes: [Size],
) {
  require homes.size == @homes.size + 1
  require every id, home in @homes { replaced.has(home) or homes[id] == home }
  claim every id, slot in @slots {
    if slot is :standing(survivor) and not replaced.has(id) {
      is_made_of(survivor.region.extent, id, @arrivals + [arrival], homes)
    }
  }
}

proof fn Board.merges_keep_their_rules(
  self,
  span: Survivor,
  replaced: Set<Size>,
  arrival: Arrival,
  homes: [Size],
) {
  require @can_replace(span, replaced),
    @follows_rules(span, replaced, arrival.contender.region.kind)
  require homes.size == @homes.size + 1, homes[@homes.size] == span.id
  require every id, home in @homes {
    homes[id] == if replaced.has(home) { span.id } else { home }
  }

  claim every id, home in homes {
    home == id or joined_by_rule(@rules, id, @arrivals + [arrival], homes)
  } by {
    unfold joined_by_rule(@rules, id, @arrivals, @homes)
    unfold joined_by_rule(@rules, id, @arrivals + [arrival], homes)
    cases id == @homes.size, replaced.has(id)
  }
}

// Two pieces of one contender may merge, so this follows the rules back to a stronger contender.
pub proof fn Board.piece_has_stronger_host(self, id: Int) {
  require 0 <= id < @arrivals.size

  spec contender = @arrivals[id].contender

  decreases id

  claim contender == @arrivals[@homes[id]].contender or any host, arrival in @arrivals {
    @homes[host] == @homes[id]
      and arrival.contender.beats(contender)
      and @rules.lets_merge(contender.region.kind, arrival.contender.region.kind)
  }

  prove every host in 0..id {
    if @homes[host] == @homes[id] and @arrivals[host].contender == contender {
      contender == @arrivals[@homes[id]].contender or any other, arrival in @arrivals {
        @homes[other] == @homes[id]
          and arrival.contender.beats(contender)
          and @rules.lets_merge(contender.region.kind, arrival.contender.region.kind)
      }
    }
  } by {
    @piece_has_stronger_host(host)
  }
}
