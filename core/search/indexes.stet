// Keeps the board's indexes in step. There's one for each question that the rules ask.
import ../board { Slot, Survivor }
import ../rulebook { Rulebook }
import ./crowds { CrowdIndex }
import ./extent_index { ExtentIndex }
import ./neighbors { NeighborIndex }

pub data Indexes {
  by_extent: ExtentIndex,        // Which survivors does a piece overlap?
  for_crowds: CrowdIndex,        // Which does a growing span have to deal with?
  for_neighbors: NeighborIndex,  // Which might a span join?
}

pub fn Indexes.new() -> Indexes {
  Indexes { by_extent: ExtentIndex(), for_crowds: CrowdIndex(), for_neighbors: NeighborIndex() }
}

pub fn Indexes.add(edit self, rules: Rulebook, slots: [Slot], survivor: Survivor) {
  proved require not @by_extent.extents.has(survivor.id) and @for_crowds.lacks(survivor.id)

  @by_extent.add(survivor.id, survivor.region.extent)
  @for_crowds.add(survivor)
  @for_neighbors.add(rules, slots, survivor)
}

pub fn Indexes.remove(edit self, survivor: Survivor) {
  proved require @by_extent.extents.get(survivor.id) == survivor.region.extent
  proved require @for_crowds.agrees_with(survivor)

  @by_extent.remove(survivor.id, survivor.region.extent)
  @for_crowds.remove(survivor)
  @for_neighbors.remove(survivor)
}

// This leaves out the index for neighbors, which is only tested.
pub spec fn Indexes.are_in_step_with(self, slots: [Slot]) -> Bool {
  is_indexed(slots, @by_extent) and @for_crowds.is_in_step_with(slots)
}

spec fn is_indexed(slots: [Slot], index: ExtentIndex) -> Bool {
  (every id, _ in index.extents { 0 <= id < slots.size }) and every id, slot in slots {
    match slot {
      :standing(survivor) => survivor.id == id and index.extents.get(id) == survivor.region.extent
      :merged_into(_) => not index.extents.has(id)
    }
  }
}
