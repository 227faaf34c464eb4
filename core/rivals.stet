// Finds the survivors that a growing span has to deal with. There may be very many, and the next
// merge or join may meet them all again. So once that has proved costly, the board also keeps its
// survivors by kind, and the strongest of each kind stands for the rest of a crowd.
part of board

// Keeping a survivor by its kind costs about as much as looking at this many.
const looks_per_survivor = 32

// If the list is abridged, each survivor in it that the stretch surrounds stands for all the weaker
// ones of its kind there. The table says the same of them all, since the span surrounds them too.
pub data Rivals { listed: List<Survivor>, is_abridged: Bool }

// Records how many survivors a merge or a join looked at. This changes only the speed of later
// ones.
pub fn Board.count_looks(edit self, looks: Int) {
  claim identical(self, Board { ..old self, looks: @looks, by_kind: @by_kind })

  @looks += looks
  if @by_kind is none and @looks > looks_per_survivor * @slots.size {
    @by_kind = kind_index_of(@slots)
  }
}

// Returns the survivors that overlap a stretch of a growing span, apart from its members.
pub fn Board.rivals_in(self, stretch: Extent, members: Set<Size>) -> Rivals {
  claim every found in result.listed { @is_rival(found, stretch, members) }
  claim every id in 0..@next_id() {
    if @at(id) is some(other) and @is_rival(other, stretch, members) {
      result.listed.has(other)
        or result.is_abridged and any found in result.listed { are_alike(found, other, stretch) }
    }
  }

  claim if result.is_abridged {
    every found in result.listed { @leads_its_like(found, stretch, members) }
  }

  // With fewer survivors than this, it's quicker to look at each than to go through the kinds.
  crowd = if @by_kind is some(kept) { 8 * kept.kind_count() } else { Int.max_value() }
  nearby = @overlapping(stretch, crowd)
  if @by_kind is some(kept) and nearby.size >= crowd {
    inside = kept.strongest_inside(stretch, members).map(id => standing(@slots[id]))
    at_ends = @at_ends_of(stretch).filter(other => not members.has(other.id))
    return Rivals { listed: at_ends + inside, is_abridged: true }
  }

  Rivals { listed: nearby.filter(other => not members.has(other.id)), is_abridged: false }
}

// Returns some rivals from an abridged list, and all those that they stand for.
pub fn Board.unabridged(
  self,
  rivals: [Survivor],
  stretch: Extent,
  members: Set<Size>,
) -> List<Survivor> {
  proved require every rival in rivals { @is_rival(rival, stretch, members) }
  claim every other in result {
    @is_rival(other, stretch, members) and any rival in rivals { are_alike(rival, other, stretch) }
  }

  claim every rival in rivals { result.has(rival) }

  rivals.flat_map(rival => @rivals_like(rival, stretch, members))
}

fn Board.rivals_like(self, rival: Survivor, stretch: Extent, members: Set<Size>) -> List<Survivor> {
  proved require @is_rival(rival, stretch, members)
  claim every other: Survivor {
    result.has(other) == (@is_rival(other, stretch, members) and are_alike(rival, other, stretch))
  }

  if not stretch.surrounds(rival.region.extent) { return [rival] }
  kept = @by_kind else panic("only a board that's kept by kind abridges its lists")
  kept.all_inside(rival.region.kind, stretch, members).map(id => standing(@slots[id]))
}

// Returns the survivors that have an extent's first or last position.
fn Board.at_ends_of(self, extent: Extent) -> List<Survivor> {
  claim every found in result {
    @at(found.id) == found
      and found.region.extent.overlaps(extent)
      and not extent.surrounds(found.region.extent)
  }

  claim every id in 0..@next_id() {
    if @at(id) is some(other) and other.region.extent.overlaps(extent) {
      result.has(other) or extent.surrounds(other.region.extent)
    }
  }

  Extent { start, end } = extent
  at_start = @overlapping(Extent { start, end: start + 1 })
  at_end = @overlapping(Extent { start: end - 1, end })
  at_start + at_end.filter(other => other.region.extent.start > start)
}

pub spec fn Board.is_rival(self, other: Survivor, stretch: Extent, members: Set<Size>) -> Bool {
  @at(other.id) == other and other.region.extent.overlaps(stretch) and not members.has(other.id)
}

pub spec fn are_alike(a: Survivor, b: Survivor, stretch: Extent) -> Bool {
  a == b
    or a.region.kind == b.region.kind
      and stretch.surrounds(a.region.extent)
      and stretch.surrounds(b.region.extent)
}

pub spec fn Board.leads_its_like(
  self,
  rival: Survivor,
  stretch: Extent,
  members: Set<Size>,
) -> Bool {
  every other: Survivor {
    if @is_rival(other, stretch, members) and are_alike(rival, other, stretch) {
      rival.id <= other.id
    }
  }
}

fn kind_index_of(slots: [Slot]) -> KindIndex {
  claim is_indexed_by_kind(slots, result)

  var by_kind = KindIndex()
  for id, slot in slots {
    invariant is_indexed_by_kind(slots[..id], by_kind)

    if slot is :standing(survivor) { by_kind.add(id, survivor.region) }
  }

  by_kind
}

spec fn is_indexed_by_kind(slots: [Slot], by_kind: KindIndex) -> Bool {
  (every id, _ in by_kind.regions { 0 <= id < slots.size }) and every id, slot in slots {
    match slot {
      :standing(survivor) => by_kind.regions.get(id) == survivor.region
      :merged_into(_) => not by_kind.regions.has(id)
    }
  }
}
