// Finds the survivors that a growing span has to deal with. There may be very many, and the next
// merge or join may meet them all again. So once that has proved costly, the survivors are also
// kept by kind, and the strongest of each kind stands for the rest of a crowd.
part terms/crowds

import ../board { Board, Slot, Survivor }
import ../extent { Extent }
import ./kind_index { KindIndex }

// Keeping a survivor by its kind costs about as much as looking at this many. `with_costly_joins`
// in tests/worlds.tests goes by this, to be sure that its worlds get kept by kind.
pub const looks_per_survivor = 32

// Searching one kind costs about as much as looking at this many survivors. So it takes this many
// for each kind to make a crowd.
const crowd_per_kind = 8

pub type CrowdIndex {
  looks: Int,           // How many survivors merges and joins have looked at.
  by_kind: KindIndex?,  // This is only kept once there have been many such looks.
}

pub fn CrowdIndex.new() -> CrowdIndex { CrowdIndex { looks: 0, by_kind: none } }

pub fn CrowdIndex.add(edit self, survivor: Survivor) {
  proved require @lacks(survivor.id)

  if edit @by_kind is some(kept) { kept.add(survivor.id, survivor.region) }
}

pub fn CrowdIndex.remove(edit self, survivor: Survivor) {
  proved require @agrees_with(survivor)

  if edit @by_kind is some(kept) { kept.remove(survivor.id, survivor.region) }
}

// Adds to the tally, and starts to keep the survivors by kind once that's worth its cost.
pub fn CrowdIndex.tune(edit self, surveyor: Surveyor, slots: [Slot]) {
  proved require @is_in_step_with(slots)
  claim @is_in_step_with(slots)

  @looks += surveyor.looks
  if @by_kind is none and @looks > looks_per_survivor * slots.size {
    @by_kind = kind_index_of(slots)
  }
}

fn kind_index_of(slots: [Slot]) -> KindIndex {
  claim is_indexed_by_kind(slots, result)

  var by_kind = KindIndex()
  for id, slot in slots {
    invariant is_indexed_by_kind(slots[..id], by_kind)

    if slot is :standing(survivor) { by_kind.add(id, survivor.region) }
  }

  by_kind
}

// If the list is abridged, each survivor in it that the stretch surrounds stands for all the weaker
// ones of its kind there. The table says the same of them all, since the span surrounds them too.
pub data Survey { listed: List<Survivor>, is_abridged: Bool }

// Makes the surveys for one merge or join, and counts the survivors that they look at.
pub type Surveyor { looks: Int }

pub fn Surveyor.new() -> Surveyor { Surveyor { looks: 0 } }

// Returns the survivors that overlap a stretch of a growing span, apart from its members.
pub fn Surveyor.survey(edit self, board: Board, stretch: Extent, members: Set<Size>) -> Survey {
  found = survey_of(board, stretch, members)
  @looks += found.listed.size
  found
}

fn survey_of(board: Board, stretch: Extent, members: Set<Size>) -> Survey {
  claim every found in result.listed { is_met(board, found, stretch, members) }
  claim every id in 0..board.next_id() {
    if board.at(id) is some(other) and is_met(board, other, stretch, members) {
      result.listed.has(other)
        or result.is_abridged and any found in result.listed { are_alike(found, other, stretch) }
    }
  }

  claim if result.is_abridged {
    every found in result.listed { leads_its_like(board, found, stretch, members) }
  }

  by_kind = board.indexes.for_crowds.by_kind
  crowd = if by_kind is some(kept) { crowd_per_kind * kept.kind_count() } else { Int.max_value() }
  nearby = board.overlapping(stretch, crowd)
  if by_kind is some(kept) and nearby.size >= crowd {
    inside = kept.strongest_inside(stretch, members).map(id => board.survivor(id))
    at_ends = at_ends_of(board, stretch).filter(other => not members.has(other.id))
    return Survey { listed: at_ends + inside, is_abridged: true }
  }

  Survey { listed: nearby.filter(other => not members.has(other.id)), is_abridged: false }
}

// Returns some of the listed survivors, with all those that they stand for.
pub fn Survey.unabridged(
  self,
  board: Board,
  take chosen: List<Survivor>,
  stretch: Extent,
  members: Set<Size>,
) -> List<Survivor> {
  proved require every listed in chosen { is_met(board, listed, stretch, members) }
  claim every other in result {
    is_met(board, other, stretch, members)
      and any listed in chosen { are_alike(listed, other, stretch) }
  }

  claim every listed in chosen { result.has(listed) }

  if not @is_abridged { return chosen }
  chosen.flat_map(listed => all_like(board, listed, stretch, members))
}

fn all_like(board: Board, listed: Survivor, stretch: Extent, members: Set<Size>) -> List<Survivor> {
  proved require is_met(board, listed, stretch, members)
  claim every other: Survivor {
    result.has(other)
      == (is_met(board, other, stretch, members) and are_alike(listed, other, stretch))
  }

  if not stretch.surrounds(listed.region.extent) { return [listed] }
  kept = board.indexes.for_crowds.by_kind
    else panic("only a board that's kept by kind abridges its surveys")
  kept.all_inside(listed.region.kind, stretch, members).map(id => board.survivor(id))
}

// Returns the survivors that have an extent's first or last position.
fn at_ends_of(board: Board, extent: Extent) -> List<Survivor> {
  claim every found in result {
    board.at(found.id) == found
      and found.region.extent.overlaps(extent)
      and not extent.surrounds(found.region.extent)
  }

  claim every id in 0..board.next_id() {
    if board.at(id) is some(other) and other.region.extent.overlaps(extent) {
      result.has(other) or extent.surrounds(other.region.extent)
    }
  }

  Extent { start, end } = extent
  at_start = board.overlapping(Extent { start, end: start + 1 })
  at_end = board.overlapping(Extent { start: end - 1, end })
  at_start + at_end.filter(other => other.region.extent.start > start)
}
