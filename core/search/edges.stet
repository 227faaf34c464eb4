// Finds the nearest region of a kind on either side of an extent, however far away that is.
import sorted { SortedMap }
import ../extent { Extent, Side }
import ../rulebook { Region }

// Each map takes a region to its id, and is in the order for a search in its direction. Regions of
// one kind never share an extent, so they never share a key.
pub type Edges { leftward: SortedMap<EdgeKey, Size>, rightward: SortedMap<EdgeKey, Size> }
  claim @leftward.is_valid() and @rightward.is_valid()

// Sorts the regions of each kind from the nearest to the farthest, and equally near ones from the
// longest to the shortest.
data EdgeKey { kind: Size, near_edge: Int, far_edge: Int }

EdgeKey is Ordered

// An end has to sort backward, since a higher one is nearer on the left, and longer on the right.
// `~` reverses the order of Ints as `-` would, but can't overflow.
fn key_of(side: Side, region: Region) -> EdgeKey {
  Region { extent: Extent { start, end }, kind } = region
  match side {
    :left => EdgeKey { kind, near_edge: ~end, far_edge: start }
    :right => EdgeKey { kind, near_edge: start, far_edge: ~end }
  }
}

// Returns the near edge in the key of a region that touches an extent on this side. A region is
// wholly on that side if its own is no lower.
fn touching_edge(side: Side, extent: Extent) -> Int {
  match side {
    :left => ~extent.start
    :right => extent.end
  }
}

pub fn Edges.new() -> Edges {
  Edges { leftward: SortedMap.new(), rightward: SortedMap.new() }
}

pub fn Edges.size(self) -> Int { @leftward.size }

pub fn Edges.add(edit self, id: Size, region: Region) {
  _ = @leftward.put(key_of(:left, region), id)
  _ = @rightward.put(key_of(:right, region), id)
}

pub fn Edges.remove(edit self, region: Region) {
  _ = @leftward.remove(key_of(:left, region))
  _ = @rightward.remove(key_of(:right, region))
}

// Returns the id of the nearest region of this kind that's wholly on one side of an extent. Of
// equally near ones, it's the longest.
pub fn Edges.nearest(self, kind: Size, side: Side, extent: Extent) -> Size? {
  first = EdgeKey { kind, near_edge: touching_edge(side, extent), far_edge: Int.min_value() }
  var beyond = @toward(side).iter().at_least(first)
  entry = try beyond.next()
  if entry.key.kind == kind { entry.value } else { none }
}

// Returns the ids of all the regions that are wholly on one side of an extent.
pub fn Edges.all_beside(self, side: Side, extent: Extent) -> List<Size> {
  edge = touching_edge(side, extent)
  @toward(side).iter().filter_map((key, id) => if key.near_edge >= edge { id } else { none })
}

fn Edges.toward(self, side: Side) -> read SortedMap<EdgeKey, Size> {
  match side {
    :left => @leftward
    :right => @rightward
  }
}
