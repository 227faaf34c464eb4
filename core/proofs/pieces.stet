// Lemmas that follow each survivor's pieces as the board changes.
part of board

proof fn Board.merger_is_made_of_its_pieces(
  self,
  span: Survivor,
  replaced: Set<Size>,
  arrival: Arrival,
  homes: [Size],
) {
  require @can_replace(span, replaced), @is_union(span, replaced, arrival.extent)
  require homes.size == @homes.size + 1, homes[@homes.size] == span.id
  require every id, home in @homes {
    if replaced.has(home) { homes[id] == span.id }
  }

  claim is_made_of(span.region.extent, span.id, @arrivals + [arrival], homes)

  whole = span.region.extent
  arrivals = @arrivals + [arrival]
  prove arrivals[@homes.size] == arrival
  prove every member in replaced {
    every position in whole.start..whole.end {
      if @ground[member].carries(position, whole) {
        any id, each in arrivals {
          homes.get(id) == span.id and each.extent.carries(position, whole)
        }
      }
    }
  } by {
    unfold is_made_of(@ground[member], member, @arrivals, @homes)
  }

  unfold is_made_of(whole, span.id, arrivals, homes)
}

proof fn Board.others_keep_their_pieces(
  self,
  replaced: Set<Size>,
  arrival: Arrival,
  homes: [Size],
) {
  require homes.size == @homes.size + 1
  require every id, home in @homes { replaced.has(home) or homes[id] == home }
  claim every id, slot in @slots {
    if slot is :standing(survivor) and not replaced.has(id) {
      is_made_of(survivor.region.extent, id, @arrivals + [arrival], homes)
    }
  } by {
    unfold is_made_of(@ground[id], id, @arrivals, @homes)
    unfold is_made_of(@ground[id], id, @arrivals + [arrival], homes)
  }
}
