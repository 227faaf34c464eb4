// Finds the lowest id among the extents that are inside a given one, without looking at the rest.
//
// This is a priority search tree. Each node has the lowest id of all that are under it, and divides
// the others by their keys. It halves its range of keys whatever they are, so the tree needs no
// balancing, and is never deeper than a key has bits.
import ../extent { Extent }

pub data Entry { id: Size, extent: Extent }

pub type Tree = empty | node(Node)

// The keys on the left are less than `middle`, and those on the right aren't.
pub type Node { top: Entry, middle: i128, left: Tree, right: Tree }

// A key is a start followed by an id, so entries that start together can be divided too. An id is
// a Size, which is at most 1 << 56, so 57 bits keep it from running into the start. The start takes
// an Int's 63 bits and sign, so every key is from -key_limit up to key_limit.
const id_range: i128 = 1 << 57
const key_limit: i128 = id_range << 63

fn key_of(start: Int, id: Size) -> i128 { i128(start) * id_range + id }

fn Entry.key(self) -> i128 { key_of(@extent.start, @id) }

pub fn Tree.add(edit self, entry: Entry) {
  proved require @is_valid() and not @has(entry)
  claim @is_valid() and every each: Entry { @has(each) == ((old self).has(each) or each == entry) }

  @add_between(entry, -key_limit, key_limit)
}

fn Tree.add_between(edit self, entry: Entry, low: i128, high: i128) {
  proved require @is_valid() and not @has(entry)
  claim @is_valid() and every each: Entry { @has(each) == ((old self).has(each) or each == entry) }

  match edit self {
    :empty => {
      middle = low + (high - low) / 2
      self = :node(Node { top: entry, middle, left: :empty, right: :empty })
    }
    :node(node) => {
      weaker = if entry.id < node.top.id { replace(edit node.top, entry) } else { entry }
      if weaker.key() < node.middle {
        node.left.add_between(weaker, low, node.middle)
      } else {
        node.right.add_between(weaker, node.middle, high)
      }
    }
  }
}

pub fn Tree.remove(edit self, entry: Entry) {
  proved require @is_valid()
  claim @is_valid() and every each: Entry { @has(each) == ((old self).has(each) and each != entry) }

  if edit self is :node(node) {
    var unwanted = entry
    if node.top == entry {
      // The stronger child's top moves up, so it's that which has to go from below.
      unwanted = stronger(node.left.top(), node.right.top()) else {
        self = :empty
        return
      }

      node.top = unwanted
    }

    if unwanted.key() < node.middle {
      node.left.remove(unwanted)
    } else {
      node.right.remove(unwanted)
    }
  }
}

fn Tree.top(self) -> Entry? {
  if self is :node(node) { node.top } else { none }
}

fn stronger(a: Entry?, b: Entry?) -> Entry? {
  if a is some(first) and b is some(second) and second.id < first.id { b } else { a else b }
}

// Whether a search inside an extent is to find this entry.
pub fn Entry.is_inside(self, extent: Extent, skipped: Set<Size>) -> Bool {
  extent.surrounds(@extent) and not skipped.has(@id)
}

pub fn Tree.strongest_inside(self, extent: Extent, skipped: Set<Size>) -> Entry? {
  proved require @is_valid()
  claim if result is some(found) { @has(found) and found.is_inside(extent, skipped) }
  claim every each: Entry {
    if @has(each) and each.is_inside(extent, skipped) {
      result is some(found) and found.id <= each.id
    }
  }

  :node(node) = self else return none
  if node.top.is_inside(extent, skipped) { return node.top }
  stronger(
    if node.reaches_left(extent) { node.left.strongest_inside(extent, skipped) } else { none },
    if node.reaches_right(extent) { node.right.strongest_inside(extent, skipped) } else { none },
  )
}

pub fn Tree.all_inside(self, extent: Extent, skipped: Set<Size>, edit found: List<Entry>) {
  proved require @is_valid()
  claim every each: Entry {
    found.has(each) == ((old found).has(each) or @has(each) and each.is_inside(extent, skipped))
  }

  :node(node) = self else return
  if node.top.is_inside(extent, skipped) { found.push(node.top) }
  if node.reaches_left(extent) { node.left.all_inside(extent, skipped, edit found) }
  if node.reaches_right(extent) { node.right.all_inside(extent, skipped, edit found) }
}

fn Node.reaches_left(self, extent: Extent) -> Bool { key_of(extent.start, 0) < @middle }

fn Node.reaches_right(self, extent: Extent) -> Bool { @middle < key_of(extent.end, 0) }

pub spec fn Tree.has(self, entry: Entry) -> Bool {
  self is :node(node) and (node.top == entry or node.left.has(entry) or node.right.has(entry))
}

pub spec fn Tree.is_valid(self) -> Bool {
  if self is :node(node) {
    node.left.is_valid() and node.right.is_valid() and every entry: Entry {
      (if node.left.has(entry) {
        node.top.id <= entry.id and node.top != entry and entry.key() < node.middle
      })
        and if node.right.has(entry) {
          node.top.id <= entry.id and node.top != entry and entry.key() >= node.middle
        }
    }
  }
}
