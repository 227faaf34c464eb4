// Finds the extents that overlap a given one, without looking at those that are far from it.
//
// Extents are grouped by their reach, which is a length that none in the group exceeds, and each
// group is sorted by start. So a search only has to look back by one reach in each group, and a
// few long extents don't slow the search among many short ones.
import sorted { SortedMap }
import ./extent { Extent }

// `ends` maps each extent's reach, start and id to its end.
pub type Index { ends: SortedMap<(u64, Int, Int), Int>, reaches: List<u64> }

pub fn Index.new() -> Index { Index { ends: SortedMap.new(), reaches: [] } }

pub fn Index.add(edit self, id: Size, extent: Extent) {
  reach = reach_of(extent)
  @reaches.push_unique(reach)
  _ = @ends.put((reach, extent.start, id), extent.end)
}

pub fn Index.remove(edit self, id: Size, extent: Extent) {
  _ = @ends.remove((reach_of(extent), extent.start, id))
}

// Returns the ids of the extents that overlap this one, in no particular order.
pub fn Index.overlapping(self, extent: Extent) -> List<Int> {
  var ids = List<Int>()
  for reach in @reaches {
    earliest = Int(max(i128(extent.start) - i128(reach), i128(Int.min_value())))
    for entry in @ends.iter().at_least((reach, earliest, 0)).less_than((reach, extent.end, 0)) {
      if entry.value > extent.start { ids.push(entry.key.2) }
    }
  }

  ids
}

// Rounds the length up to one less than a power of 8. Finer groups would mean more searches, and
// coarser ones more extents to skip.
fn reach_of(extent: Extent) -> u64 {
  length = extent.length()
  var reach: u64 = 7
  while reach < length { reach = (reach <<% 3) | 7 }
  reach
}
