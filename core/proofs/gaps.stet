// Lemmas that say that there's only one way to list a span's gaps.
part of gaps

pub proof fn gaps_are_unique(
  a: [Extent],
  b: [Extent],
  span: Extent,
  at: Size,
  first: Map<Contender, Fate<Size>>,
  second: Map<Contender, Fate<Size>>,
) {
  require are_gaps_of(a, span, at, first), are_gaps_of(b, span, at, second)
  require every each, fate in first { fate.spans.is_empty() or second.get(each) == fate }
  require every each, fate in second { first.get(each) == fate }
  claim a == b

  same_positions_same_stretches(a, b, span)
}

proof fn same_positions_same_stretches(a: [Extent], b: [Extent], whole: Extent) {
  require are_apart_in(a, whole), are_apart_in(b, whole)
  require every position in whole.start..whole.end { is_in(position, a) == is_in(position, b) }
  decreases a.size
  claim a == b

  // The first stretches start at the same position, and end at the same one.
  if a.size > 0 { prove is_in(a[0].start, a) and is_in(a[0].start, b) }
  if b.size > 0 { prove is_in(b[0].start, b) and is_in(b[0].start, a) }
  if a.size > 0 and b.size > 0 {
    prove not is_in(a[0].end, a) and not is_in(b[0].end, b)

    same_positions_same_stretches(a[1..], b[1..], whole)
  }
}
