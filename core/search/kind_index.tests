import random

// Positions come from the middle and both ends of Int's range, and many extents start together.
fn draw_extent(edit rng: random.Rng) -> Extent {
  bases = [Int.min_value(), -8, Int.max_value() - 16]
  a = bases[rng.below(3)] + rng.below(16)
  b = bases[rng.below(3)] + rng.below(16)
  Extent { start: min(a, b), end: max(a, b) + 1 }
}

test "the index finds what a search of every region finds" (seed: u64) {
  var rng = random.new(seed), index = KindIndex(), model = Map<Size, Region>()
  for _ in 0..200 {
    id = Size(rng.below(100))
    if model.swap_remove(id) is some(region) {
      index.remove(id, region)
    } else {
      model[id] = Region { extent: draw_extent(edit rng), kind: rng.below(2) }
      index.add(id, model[id])
    }

    extent = draw_extent(edit rng)
    skipped = Set.of(List.filled_by(10, _ => Size(rng.below(100))))
    var strongest = List<Size>()
    for kind in 0..2 {
      expected = model.keys().sorted().filter(each => {
        model[each].kind == kind and extent.surrounds(model[each].extent) and not skipped.has(each)
      })

      expect index.all_inside(kind, extent, skipped).sorted() == expected
      strongest.extend(expected.first_items(1))
    }

    expect index.strongest_inside(extent, skipped).sorted() == strongest.sorted()
  }
}

test "very many regions that start together don't overflow the stack" {
  var index = KindIndex()
  for id in 0..30_000 {
    index.add(id, Region { extent: Extent { start: 0, end: id + 1 }, kind: 0 })
  }

  expect index.all_inside(0, Extent { start: -1, end: 30_000 }, Set()).size == 29_999
}
