// The terms that the claims in rulebook.stet are written in. None of this is compiled.
part of rulebook

pub spec fn Rulebook.is_indivisible(self, kind: Size) -> Bool {
  kind < @kinds.size and @kinds[kind].is_indivisible
}

pub spec fn Rulebook.least_length(self, kind: Size) -> Int {
  if kind < @kinds.size { @kinds[kind].least_length } else { 0 }
}

pub spec fn Rulebook.crossing_rule(self, a: Size, b: Size) -> Action? {
  @crossing.get((min(a, b), max(a, b)))
}

pub spec fn Rulebook.containing_rule(self, outer: Size, inner: Size) -> Action? {
  @containing.get((outer, inner))
}

// Whether there's a rule with this action for a span of kind a that lies so against one of kind b.
pub spec fn Rulebook.says(self, action: Action, a: Size, overlap: Overlap, b: Size) -> Bool {
  fallback: Action? = if @greatest_gap(a, b) is none { none } else { :merge }
  crosses = @crossing_rule(a, b) else fallback
  around = @containing_rule(a, b) else fallback
  inside = @containing_rule(b, a) else fallback
  match overlap {
    :crosses => crosses == action
    :around => around == action
    :inside => inside == action
    :same => around == action or inside == action
  }
}

pub spec fn Rulebook.lets_merge(self, a: Size, b: Size) -> Bool {
  @crossing_rule(a, b) == :merge
    or @containing_rule(a, b) == :merge
    or @containing_rule(b, a) == :merge
    or @greatest_gap(a, b) is not none
}

// Whether spans of these kinds join across a gap of this length.
pub spec fn Rulebook.lets_bridge(self, a: Size, b: Size, length: Int) -> Bool {
  @greatest_gap(a, b) is some(gap) and length <= gap
}

pub spec fn Rulebook.is_silent(self, a: Size, overlap: Overlap, b: Size) -> Bool {
  every action: Action { not @says(action, a, overlap, b) }
}

// Spans with the same extent can't always follow a rule to nest.
pub spec fn Rulebook.cannot_nest(self, a: Size, overlap: Overlap, b: Size) -> Bool {
  overlap == :same
    and (every action: Action { @says(action, a, overlap, b) == (action == :nest) })
    and (a == b or @lets_nest(a, b) != @lets_nest(b, a))
}

pub spec fn Rulebook.lets_nest(self, outer: Size, inner: Size) -> Bool {
  @containing_rule(outer, inner) == :nest
}

pub spec fn Rulebook.can_hold(self, outer: Region, inner: Region) -> Bool {
  outer.extent.start <= inner.extent.start
    and inner.extent.end <= outer.extent.end
    and @lets_nest(outer.kind, inner.kind)
    and (outer.extent != inner.extent or @is_above(outer.kind, inner.kind))
}

spec fn Rulebook.is_above(self, outer: Size, inner: Size) -> Bool {
  outer < @layers.size and inner < @layers.size and @layers[outer] < @layers[inner]
}

// Whether two regions may both survive.
pub spec fn Rulebook.get_along(self, a: Region, b: Region) -> Bool {
  a.extent.end <= b.extent.start
    or b.extent.end <= a.extent.start
    or @can_hold(a, b)
    or @can_hold(b, a)
}
