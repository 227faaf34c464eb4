// The terms that the claims in crowds.stet are written in. None of this is compiled.
part of crowds

pub spec fn is_met(board: Board, other: Survivor, stretch: Extent, members: Set<Size>) -> Bool {
  board.at(other.id) == other
    and other.region.extent.overlaps(stretch)
    and not members.has(other.id)
}

pub spec fn are_alike(a: Survivor, b: Survivor, stretch: Extent) -> Bool {
  a == b
    or a.region.kind == b.region.kind
      and stretch.surrounds(a.region.extent)
      and stretch.surrounds(b.region.extent)
}

pub spec fn leads_its_like(
  board: Board,
  listed: Survivor,
  stretch: Extent,
  members: Set<Size>,
) -> Bool {
  every other: Survivor {
    if is_met(board, other, stretch, members) and are_alike(listed, other, stretch) {
      listed.id <= other.id
    }
  }
}

spec fn is_indexed_by_kind(slots: [Slot], by_kind: KindIndex) -> Bool {
  (every id, _ in by_kind.regions { 0 <= id < slots.size }) and every id, slot in slots {
    match slot {
      :standing(survivor) => by_kind.regions.get(id) == survivor.region
      :merged_into(_) => not by_kind.regions.has(id)
    }
  }
}

pub spec fn CrowdIndex.is_in_step_with(self, slots: [Slot]) -> Bool {
  if @by_kind is some(kept) { is_indexed_by_kind(slots, kept) }
}

pub spec fn CrowdIndex.lacks(self, id: Size) -> Bool {
  if @by_kind is some(kept) { not kept.regions.has(id) }
}

pub spec fn CrowdIndex.agrees_with(self, survivor: Survivor) -> Bool {
  if @by_kind is some(kept) { kept.regions.get(survivor.id) == survivor.region }
}
