// Works out which spans are inside which.
import ./extent { Extent }

// Returns the position of each extent's parent, which is the last earlier one that covers it. The
// extents have to be in reading order: by start, and then with the longer one first.
pub fn parents_of(extents: [Extent]) -> List<Size?> {
  var parents = List<Size?>(), open = List<Size>()
  for at, extent in extents {
    while open.last() is some(top) and not extents[top].covers(extent) { _ = open.pop() }
    parents.push(open.last())
    open.push(at)
  }

  parents
}
