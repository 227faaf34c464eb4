import random

// Positions come from both ends of Int's range, and lengths from each side of a group's ceiling.
type Base = lowest | zero | highest
data Spot { base: Base, offset: u8 }
type Step = add(Spot, Spot) | remove(u8) | search(Spot, Spot)

fn position(spot: Spot) -> Int {
  match spot.base {
    :lowest => Int.min_value() + spot.offset
    :zero => Int(spot.offset) - 8
    :highest => Int.max_value() - spot.offset
  }
}

fn between(a: Spot, b: Spot) -> Extent? {
  (start, end) = (min(position(a), position(b)), max(position(a), position(b)))
  if start < end { Extent { start, end } } else { none }
}

test "the index finds what a search of every extent finds" (steps: List<Step>) {
  var index = ExtentIndex(), model = Map<Size, Extent>()
  for id, step in steps {
    match step {
      :add(a, b) => if between(a, b) is some(extent) {
        index.add(id, extent)
        model[id] = extent
      }
      :remove(earlier) => if model.swap_remove(earlier) is some(extent) {
        index.remove(earlier, extent)
      }
      :search(a, b) => if between(a, b) is some(wanted) {
        expected =
          model.filter_map((key, extent) => if extent.overlaps(wanted) { key } else { none })
        expect index.overlapping(wanted).sorted() == expected.sorted()
      }
    }
  }
}

test "an extent is found by its last position, and not by the next" {
  for length in 1..600 {
    var index = ExtentIndex()
    index.add(4, Extent { start: 0, end: length })
    expect index.overlapping(Extent { start: length - 1, end: length }) == [4]
    expect index.overlapping(Extent { start: length, end: length + 1 }).is_empty()
  }
}

test "the nearest wanted extents are found, unless the limit is too low" (seed: u64) {
  var rng = random.new(seed), index = ExtentIndex(), extents = List<Extent>()
  for _ in 0..60 {
    spots = List.filled_by(2, _ => Spot { base: Base.all[rng.below(3)], offset: u8(rng.below(70)) })
    extent = between(spots[0], spots[1]) else continue
    greatest_gap = [0, 5, Int.max_value()][rng.below(3)]
    for side in Side.all {
      gaps = extents.map(other => match side {
        :left => i128(extent.start) - other.end
        :right => i128(other.start) - extent.end
      })

      wanted = List
        .filled_by(gaps.size, id => Size(id))
        .filter(id => id % 3 > 0 and 0 <= gaps[id] <= greatest_gap)
      expected = wanted.filter(id => wanted.all(other => gaps[id] <= gaps[other]))
      for limit in [3, extents.size] {
        if index.nearest(side, extent, greatest_gap, limit, id => id % 3 > 0) is some(ids) {
          expect ids.sorted() == expected
        } else {
          expect limit < extents.size
        }
      }
    }

    index.add(extents.size, extent)
    extents.push(extent)
  }
}
