// Finds the regions of one kind that are inside an extent, without looking at those of other kinds.
import ../extent { Extent }
import ../rulebook { Region }
import ./strength_tree { Entry, Tree }

pub type KindIndex {
  trees: Map<Size, Tree>,
  pub readonly regions: ProofOnly<SpecMap<Size, Region>>,
}
  claim every _, tree in @trees { tree.is_valid() }
  claim every id, region in @regions {
    @trees.get(region.kind) is some(tree) and tree.has(Entry { id, extent: region.extent })
  }

  claim every kind, tree in @trees {
    every entry: Entry {
      if tree.has(entry) {
        @regions.get(entry.id) == Region { extent: entry.extent, kind }
      }
    }
  }

pub fn KindIndex.new() -> KindIndex {
  claim every id: Size { not result.regions.has(id) }

  KindIndex { trees: Map(), regions: proof_only(SpecMap<Size, Region>()) }
}

// Counts the kinds that it has ever had.
pub fn KindIndex.kind_count(self) -> Size { @trees.size }

pub fn KindIndex.add(edit self, id: Size, region: Region) {
  proved require not @regions.has(id)
  claim @regions == (old @regions).with_entry(id, region)

  @regions = proof_only(@regions.with_entry(id, region))
  @trees.get_or_insert(region.kind, :empty).add(Entry { id, extent: region.extent })
}

pub fn KindIndex.remove(edit self, id: Size, region: Region) {
  proved require @regions.get(id) == region
  claim @regions == (old @regions).without(id)

  @regions = proof_only(@regions.without(id))
  @trees[region.kind].remove(Entry { id, extent: region.extent })
}

// Returns the lowest id of each kind, among the regions that an extent surrounds and that aren't
// skipped.
pub fn KindIndex.strongest_inside(self, extent: Extent, skipped: Set<Size>) -> List<Size> {
  claim every id in result { @is_inside(id, extent, skipped) }
  claim every id: Size {
    if @is_inside(id, extent, skipped) {
      any found in result { @are_of_a_kind(found, id) }
    }
  }

  claim every found in result {
    every id: Size {
      if @is_inside(id, extent, skipped) and @are_of_a_kind(found, id) { found <= id }
    }
  }

  var ids = List<Size>()
  for _, tree in @trees {
    invariant every id in ids { @is_inside(id, extent, skipped) }
    invariant every id: Size {
      if @is_inside(id, extent, skipped) and @regions.get(id) is some(region) {
        _rest.has(region.kind) or any found in ids { @are_of_a_kind(found, id) }
      }
    }

    invariant every found in ids {
      every id: Size {
        if @is_inside(id, extent, skipped) and @are_of_a_kind(found, id) { found <= id }
      }
    }

    if tree.strongest_inside(extent, skipped) is some(entry) { ids.push(entry.id) }
  }

  ids
}

// Returns the ids of all the regions of one kind that an extent surrounds and that aren't skipped.
pub fn KindIndex.all_inside(self, kind: Size, extent: Extent, skipped: Set<Size>) -> List<Size> {
  claim every id: Size {
    result.has(id) == (@is_inside(id, extent, skipped) and @regions.get(id)?.kind == kind)
  }

  var found = List<Entry>()
  if @trees.get(kind) is some(tree) { tree.all_inside(extent, skipped, edit found) }
  found.map(entry => entry.id)
}

pub spec fn KindIndex.is_inside(self, id: Size, extent: Extent, skipped: Set<Size>) -> Bool {
  @regions.get(id) is some(region) and extent.surrounds(region.extent) and not skipped.has(id)
}

pub spec fn KindIndex.are_of_a_kind(self, a: Size, b: Size) -> Bool {
  @regions.get(a)?.kind == @regions.get(b)?.kind
}
