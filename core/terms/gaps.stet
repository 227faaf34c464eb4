// The terms that the claims in gaps.stet are written in. None of this is compiled.
part of gaps

// Whether a contender that's in this span has a position, and didn't lose it.
pub spec fn is_supplied(position: Int, at: Size, fates: Map<Contender, Fate<Size>>) -> Bool {
  any contender, fate in fates { supplies(contender, fate, position, at) }
}

pub spec fn supplies(contender: Contender, fate: Fate<Size>, position: Int, at: Size) -> Bool {
  fate.spans.has(at)
    and contender.region.extent.has(position)
    and times_lost(fate.losses, position) == 0
}

pub spec fn are_gaps_of(
  gaps: [Extent],
  span: Extent,
  at: Size,
  fates: Map<Contender, Fate<Size>>,
) -> Bool {
  opaque

  are_apart_in(gaps, span) and every position in span.start..span.end {
    is_in(position, gaps) != is_supplied(position, at, fates)
  }
}

// Whether the stretches are in an extent and in order, and no two of them touch.
pub spec fn are_apart_in(stretches: [Extent], whole: Extent) -> Bool {
  every j, later in stretches {
    whole.covers(later) and every earlier in stretches[..j] { earlier.end < later.start }
  }
}

pub spec fn is_in(position: Int, stretches: [Extent]) -> Bool {
  any stretch in stretches { stretch.has(position) }
}
