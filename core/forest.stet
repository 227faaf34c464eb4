// Works out which spans are inside which.
import ./extent { Extent }

// Returns the position of each extent's parent, which is the last earlier one that covers it.
pub fn parents_of(extents: [Extent]) -> List<Size?> {
  proved require are_nested_in_order(extents)
  claim result.size == extents.size
  claim every at, parent in result { is_parent(extents, at, parent) }

  var parents = List<Size?>(), open = List<Size>()
  for at, extent in extents {
    invariant open.strictly_sorted((a, b) => a < b) and every i in open { i < at }

    while open.last() is some(top) and not extents[top].covers(extent) {
      // An extent that's no longer open has ended, so it can't be the parent of any later one.
      invariant every i in 0..at { open.has(i) or extents[i].end <= extent.start }

      _ = open.pop()
    }

    parents.push(open.last())
    open.push(at)
  }

  parents
}

// Each extent ends before each later one starts, or else covers it.
pub spec fn are_nested_in_order(extents: [Extent]) -> Bool {
  every j, later in extents {
    every earlier in extents[..j] { earlier.end <= later.start or earlier.covers(later) }
  }
}

pub spec fn is_parent(extents: [Extent], at: Int, parent: Size?) -> Bool {
  require 0 <= at < extents.size

  if parent is some(above) {
    above < at
      and extents[above].covers(extents[at])
      and every i in above + 1..at { extents[i].end <= extents[at].start }
  } else {
    every i in 0..at { extents[i].end <= extents[at].start }
  }
}
