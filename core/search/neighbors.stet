// Finds the survivors that a span might join. There are three ways to do that, and the choice among
// them changes only how long it takes.
import ../board { Board, Slot, Survivor }
import ../extent { Side }
import ../rulebook { Region, Rulebook }
import ./edges { Edges }
import ./roster { Partners, Roster }

// Up to this many steps among the edges are about as quick as looking outward.
const few_steps = 6

// The edges have just the survivors whose kinds have partners in the roster.
pub type NeighborIndex { roster: Roster, edges: Edges }

pub fn NeighborIndex.new() -> NeighborIndex { NeighborIndex { roster: Roster(), edges: Edges() } }

pub fn NeighborIndex.add(edit self, rules: Rulebook, slots: [Slot], survivor: Survivor) {
  kind = survivor.region.kind
  if not rules.ever_joins(kind) { return }
  if @roster.has_partners(kind) {
    @edges.add(survivor.id, survivor.region)
  } else {
    @enroll(rules, slots, survivor)
  }
}

// Adds a survivor whose kind has no partner yet. If it's the first of its kind, it may get one now,
// and any survivors that were waiting for it can be neighbors too.
fn NeighborIndex.enroll(edit self, rules: Rulebook, slots: [Slot], survivor: Survivor) {
  for id in @roster.add(rules, survivor.id, survivor.region.kind) {
    if slots[id] is :standing(waited) { @edges.add(id, waited.region) }
  }

  if @roster.has_partners(survivor.region.kind) { @edges.add(survivor.id, survivor.region) }
}

pub fn NeighborIndex.remove(edit self, survivor: Survivor) {
  if @roster.has_partners(survivor.region.kind) { @edges.remove(survivor.region) }
}

// Whether a kind has a rule to join any of the kinds that have survived.
pub fn are_possible_for(board: Board, kind: Size) -> Bool {
  board.indexes.for_neighbors.roster.has_partners(kind)
}

// Returns some of the survivors on one side of a region. They include the nearest that it can join,
// and of equally near ones the outermost.
pub fn beside(board: Board, side: Side, region: Region) -> List<Survivor> {
  claim every found in result { board.at(found.id) == found }

  ids_beside(board, side, region).map(id => board.survivor(id))
}

fn ids_beside(board: Board, side: Side, region: Region) -> List<Size> {
  NeighborIndex { roster, edges } = board.indexes.for_neighbors
  partners = roster.partners_of(region.kind) else return []

  // Looking outward finds any kind at once, but may pass a crowd that the region can't join. So it
  // gives up before it has cost as much as the cheaper of the other two ways would.
  steps = min(edges.size(), partners.kinds.size)
  if steps > few_steps and look_outward(board, side, region, partners, steps) is some(ids) {
    return ids
  }

  // Joins can leave fewer survivors than there are kinds to search for, so this takes them all.
  if edges.size() < partners.kinds.size { return edges.all_beside(side, region.extent) }

  // Otherwise, it searches once for each kind that the region joins.
  partners.kinds.filter_map(kind => edges.nearest(kind, side, region.extent))
}

// Returns none if it would have to look at more survivors than the limit.
fn look_outward(
  board: Board,
  side: Side,
  region: Region,
  partners: Partners,
  limit: Int,
) -> List<Size>? {
  board.indexes.by_extent.nearest(side, region.extent, partners.widest_gap, limit, id => {
    board.rules.can_join(region, board.survivor(id).region)
  })
}
