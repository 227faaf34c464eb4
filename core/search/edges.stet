// Finds the nearest regions of some kinds on either side of an extent, however far away that is.
import sorted { SortedMap }
import ../extent { Extent, Side }
import ../rulebook { Region }

// Each map takes a region to its id. Its keys have the kind first, and then run outward from
// whatever the regions are on that side of. Regions of one kind never share an extent, or a key.
pub type Edges { leftward: SortedMap<EdgeKey, Size>, rightward: SortedMap<EdgeKey, Size> }
  claim @leftward.is_valid() and @rightward.is_valid()

type EdgeKey = (Size, Int, Int)

pub fn Edges.new() -> Edges {
  Edges { leftward: SortedMap.new(), rightward: SortedMap.new() }
}

pub fn Edges.size(self) -> Int { @leftward.size }

pub fn Edges.add(edit self, id: Size, region: Region) {
  _ = @leftward.put(key_of(:left, region), id)
  _ = @rightward.put(key_of(:right, region), id)
}

pub fn Edges.remove(edit self, region: Region) {
  _ = @leftward.remove(key_of(:left, region))
  _ = @rightward.remove(key_of(:right, region))
}

// Returns ids that include the nearest region of each of these kinds on one side of an extent.
pub fn Edges.nearest_of_each(self, kinds: [Size], side: Side, extent: Extent) -> List<Size> {
  if @size() < kinds.size {
    return match side {
      :left =>
        @leftward.iter().filter_map((key, id) => if ~key.1 <= extent.start { id } else { none })
      :right =>
        @rightward.iter().filter_map((key, id) => if key.1 >= extent.end { id } else { none })
    }
  }

  kinds.filter_map(kind => @nearest(kind, side, extent))
}

// Returns the id of the nearest region of this kind that's wholly on one side of an extent. Of
// equally near ones, it's the longest.
fn Edges.nearest(self, kind: Size, side: Side, extent: Extent) -> Size? {
  var beyond = match side {
    :left => @leftward.iter().at_least((kind, ~extent.start, Int.min_value()))
    :right => @rightward.iter().at_least((kind, extent.end, Int.min_value()))
  }

  entry = try beyond.next()
  if entry.key.0 == kind { entry.value } else { none }
}

fn key_of(side: Side, region: Region) -> EdgeKey {
  Region { extent: Extent { start, end }, kind } = region
  match side {
    :left => (kind, ~end, start)
    :right => (kind, start, ~end)
  }
}
