// Finds the extents that overlap a given one or are near it, without looking at those that are far.
//
// Extents are grouped by length, and each group is sorted by start. A group has a ceiling, which is
// a length that none in it exceeds. So a search only has to look back that far in each group, and a
// few long extents don't slow the search among many short ones.
import sorted { Iter, SortedMap }
import ../extent { Extent, Side }

// `ends` maps each extent's ceiling, start and id to its end.
pub type ExtentIndex {
  ends: SortedMap<(u64, Int, Size), Int>,
  ceilings: List<u64>,
  pub readonly extents: ProofOnly<SpecMap<Size, Extent>>,
}
  claim @ends.is_valid()
  claim every id, extent in @extents {
    @ceilings.has(ceiling_of(extent))
      and @ends.get((ceiling_of(extent), extent.start, id)) == extent.end
  }

  claim every entry in @ends.entries() {
    @extents.get(entry.key.2) is some(extent)
      and entry.key.0 == ceiling_of(extent)
      and entry.key.1 == extent.start
      and entry.value == extent.end
  }

pub fn ExtentIndex.new() -> ExtentIndex {
  claim every id: Size { not result.extents.has(id) }

  ExtentIndex { ends: SortedMap.new(), ceilings: [], extents: proof_only(SpecMap<Size, Extent>()) }
}

pub fn ExtentIndex.add(edit self, id: Size, extent: Extent) {
  proved require not @extents.has(id)
  claim @extents == (old @extents).with_entry(id, extent)

  @extents = proof_only(@extents.with_entry(id, extent))
  ceiling = ceiling_of(extent)
  @ceilings.push_unique(ceiling)
  _ = @ends.put((ceiling, extent.start, id), extent.end)
}

pub fn ExtentIndex.remove(edit self, id: Size, extent: Extent) {
  proved require @extents.get(id) == extent
  claim @extents == (old @extents).without(id)

  @extents = proof_only(@extents.without(id))
  _ = @ends.remove((ceiling_of(extent), extent.start, id))
}

// Returns the ids of the extents that overlap this one, in no particular order. It stops once it
// has as many as the limit.
pub fn ExtentIndex.overlapping(self, extent: Extent, limit: Int = Int.max_value()) -> List<Size> {
  claim every id in result { @extents.get(id) is some(found) and found.overlaps(extent) }
  claim every id, other in @extents {
    if other.overlaps(extent) and result.size < limit { result.has(id) }
  }

  var ids = List<Size>()
  for at, ceiling in @ceilings {
    invariant ids.size >= limit or every id, other in @extents {
      if other.overlaps(extent) and @ceilings[..at].has(ceiling_of(other)) { ids.has(id) }
    }

    @search_group(ceiling, extent, limit, edit ids)
  }

  ids
}

fn ExtentIndex.search_group(self, ceiling: u64, extent: Extent, limit: Int, edit ids: List<Size>) {
  claim ids.size >= (old ids).size and every id in old ids { ids.has(id) }
  claim every id in ids { (old ids).has(id) or @overlaps_at(id, extent) }
  claim every id, other in @extents {
    if other.overlaps(extent) and ceiling_of(other) == ceiling and ids.size < limit { ids.has(id) }
  }

  earliest = Int(max(i128(extent.start) - i128(ceiling), i128(Int.min_value())))
  nearby = @ends.iter().at_least((ceiling, earliest, 0))

  // Watching for this key is quicker than a second search of the map.
  too_far = (ceiling, extent.end, 0)
  spec entries = nearby.entries()

  prove every id, other in @extents {
    if other.overlaps(extent) and ceiling_of(other) == ceiling {
      any entry in entries {
        entry.key < too_far and entry.key.2 == id and entry.value == other.end
      }
    }
  }

  for entry in nearby {
    invariant _rest.is_valid() and not _rest.is_reversed()
    invariant _rest.entries().size <= entries.size
      and _rest.entries() == entries[entries.size - _rest.entries().size..]
    invariant every i in 0..entries.size - _rest.entries().size {
      if entries[i].value > extent.start { ids.has(entries[i].key.2) }
    }

    if entry.key >= too_far or ids.size >= limit { return }
    if entry.value > extent.start { ids.push(entry.key.2) }
  }
}

// Returns the ids of the nearest wanted extents that are wholly on one side of this one, and at
// most the gap away. Returns none if it would have to look at more extents than the limit.
pub fn ExtentIndex.nearest(
  self,
  side: Side,
  extent: Extent,
  greatest_gap: Int,
  limit: Int,
  is_wanted: fn(Size) -> Bool,
) -> List<Size>? {
  var walks = @ceilings.map(ceiling => @walk_from(side, extent, ceiling))
  var ids = List<Size>(), best_gap = i128(greatest_gap)

  // The groups take turns, so that none is searched far beyond what another has to offer.
  for _ in 0..limit + walks.size + 1 {
    at = walks.find_min_by(walk => walk.least_gap) else return ids
    edit walk = walks[at]
    if walk.least_gap > best_gap { return ids }
    if walk.rest.next() is some(entry) and entry.key.0 == walk.ceiling {
      (ceiling, start, id) = entry.key
      (gap, least_gap) = match side {
        :left => (i128(extent.start) - entry.value, i128(extent.start) - start - ceiling)
        :right => (i128(start) - extent.end, i128(start) - extent.end)
      }

      walk.least_gap = least_gap
      if 0 <= gap <= best_gap and is_wanted(id) {
        if gap < best_gap { ids.clear() }
        ids.push(id)
        best_gap = gap
      }
    } else {
      _ = walks.swap_remove(at)
    }
  }

  none
}

// Goes outward through one group. None of the group's extents that remain has a gap below the
// least.
data Walk { ceiling: u64, rest: Iter<(u64, Int, Size), Int>, least_gap: i128 }

fn ExtentIndex.walk_from(self, side: Side, extent: Extent, ceiling: u64) -> Walk {
  from self

  rest = match side {
    :left => @ends.iter().less_than((ceiling, extent.start, 0)).descending()
    :right => @ends.iter().at_least((ceiling, extent.end, 0))
  }

  Walk { ceiling, rest, least_gap: 0 }
}

// Rounds the length up to one less than a power of 8. Finer groups would mean more searches, and
// coarser ones more extents to skip.
fn ceiling_of(extent: Extent) -> u64 {
  claim never panics
  claim terminates
  claim result >= extent.end - extent.start

  length = extent.length()
  var ceiling: u64 = 7
  while ceiling < length {
    decreases u64.max_value() - ceiling

    ceiling = if ceiling < 1 << 61 { ceiling * 8 + 7 } else { u64.max_value() }
  }

  ceiling
}

spec fn ExtentIndex.overlaps_at(self, id: Size, extent: Extent) -> Bool {
  @extents.get(id) is some(found) and found.overlaps(extent)
}
