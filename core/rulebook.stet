// The user's table, with each kind replaced by its position in the table's list of kinds.
import graph { Graph }
import ./extent { Extent, Overlap }

// What becomes of the weaker of two spans that overlap.
pub type Action = drop | trim | merge | nest

pub type CrossingAction = Action where it != :nest

pub data Traits { priority: Int, is_indivisible: Bool, least_length: Int }

// An extent and its kind, which is all that the rules look at.
pub data Region { extent: Extent, kind: Size }

pub type Rulebook {
  pub readonly kinds: List<Traits>,
  // Of two spans that have the same extent, the one whose kind has the lower layer is the outer.
  pub readonly layers: List<(Int, Size)>,
  pub readonly partners: List<List<Size>>,  // For each kind, those that it has a rule to join.
  crossing: Map<(Size, Size), CrossingAction>,
  containing: Map<(Size, Size), Action>,
  joining: Map<(Size, Size), Int>,
}
  claim @layers.size == @kinds.size
  claim every kind, layer in @layers { layer.1 == kind }

// The keys of crossing and joining have the lower kind first, and those of containing the outer.
pub fn Rulebook.new(
  take kinds: List<Traits>,
  take crossing: Map<(Size, Size), CrossingAction>,
  take containing: Map<(Size, Size), Action>,
  take joining: Map<(Size, Size), Int>,
) -> Rulebook {
  layers = layers_of(kinds.size, containing)
  partners = partners_of(kinds.size, joining)
  Rulebook { layers, partners, kinds, crossing, containing, joining }
}

// Returns what the table says about two regions that overlap, or none if it has no rule that they
// can follow. It makes no difference which of the two is given first.
pub fn Rulebook.action(self, a: Region, b: Region) -> Action? {
  claim if result == :nest { @can_hold(a, b) or @can_hold(b, a) }
  claim if result is some(action) { @says(action, a.kind, a.extent.against(b.extent), b.kind) }
  claim if result is none {
    @is_silent(a.kind, a.extent.against(b.extent), b.kind)
      or @cannot_nest(a.kind, a.extent.against(b.extent), b.kind)
  }

  match a.extent.against(b.extent) {
    :crosses => @action_on_crossing(a.kind, b.kind)
    :around => @action_on_containing(a.kind, b.kind)
    :inside => @action_on_containing(b.kind, a.kind)
    :same => if @layers[a.kind] < @layers[b.kind] {
      @action_on_same_extent(a.kind, b.kind)
    } else {
      @action_on_same_extent(b.kind, a.kind)
    }
  }
}

fn Rulebook.action_on_crossing(self, a: Size, b: Size) -> Action? {
  if @crossing.get((min(a, b), max(a, b))) is some(action) { action } else { @implied_action(a, b) }
}

fn Rulebook.action_on_containing(self, outer: Size, inner: Size) -> Action? {
  @containing.get((outer, inner)) else @implied_action(outer, inner)
}

// Kinds that join also merge, in each way of overlapping that has no rule of its own.
fn Rulebook.implied_action(self, a: Size, b: Size) -> Action? {
  if @greatest_gap(a, b) is none { none } else { :merge }
}

// Returns the longest gap that spans of these kinds join across, or none if they never join.
pub fn Rulebook.greatest_gap(self, a: Size, b: Size) -> Int? {
  @joining.get((min(a, b), max(a, b)))
}

// Whether two regions are apart, and within the gap of a rule to join their kinds.
pub fn Rulebook.can_join(self, a: Region, b: Region) -> Bool {
  @greatest_gap(a.kind, b.kind) is some(gap) and 0 <= a.extent.gap_to(b.extent) <= gap
}

pub fn Rulebook.has_joins(self) -> Bool { not @joining.is_empty() }

pub fn Rulebook.ever_joins(self, kind: Size) -> Bool { not @partners[kind].is_empty() }

// Each of the two contains the other, so both rules apply, and the one that loses less is followed.
fn Rulebook.action_on_same_extent(self, outer: Size, inner: Size) -> Action? {
  forward = @action_on_containing(outer, inner)
  backward = @action_on_containing(inner, outer)

  // A span that's nested in its own double would tell the user nothing.
  if forward == :nest and outer != inner { return :nest }
  if forward == :merge or backward == :merge { return :merge }
  if forward == :trim or backward == :trim { return :trim }
  if forward == :drop or backward == :drop { :drop } else { none }
}

// Whether two regions have the same extent, and a rule to nest one way round or the other.
pub fn Rulebook.would_nest_on_one_extent(self, a: Region, b: Region) -> Bool {
  a.extent == b.extent
    and (@containing.get((a.kind, b.kind)) == :nest or @containing.get((b.kind, a.kind)) == :nest)
}

// Sorts regions by their starts, with each one ahead of those that it holds.
pub fn Rulebook.reading_key(self, region: Region) -> (Int, Int, (Int, Size)) {
  (region.extent.start, ~region.extent.end, @layers[region.kind])
}

pub spec fn Rulebook.is_indivisible(self, kind: Size) -> Bool {
  kind < @kinds.size and @kinds[kind].is_indivisible
}

pub spec fn Rulebook.least_length(self, kind: Size) -> Int {
  if kind < @kinds.size { @kinds[kind].least_length } else { 0 }
}

pub spec fn Rulebook.crossing_rule(self, a: Size, b: Size) -> Action? {
  @crossing.get((min(a, b), max(a, b)))
}

pub spec fn Rulebook.containing_rule(self, outer: Size, inner: Size) -> Action? {
  @containing.get((outer, inner))
}

// Whether there's a rule with this action for a span of kind a that lies so against one of kind b.
pub spec fn Rulebook.says(self, action: Action, a: Size, overlap: Overlap, b: Size) -> Bool {
  fallback: Action? = if @greatest_gap(a, b) is none { none } else { :merge }
  crosses = @crossing_rule(a, b) else fallback
  around = @containing_rule(a, b) else fallback
  inside = @containing_rule(b, a) else fallback
  match overlap {
    :crosses => crosses == action
    :around => around == action
    :inside => inside == action
    :same => around == action or inside == action
  }
}

pub spec fn Rulebook.lets_merge(self, a: Size, b: Size) -> Bool {
  @crossing_rule(a, b) == :merge
    or @containing_rule(a, b) == :merge
    or @containing_rule(b, a) == :merge
    or @greatest_gap(a, b) is not none
}

// Whether spans of these kinds join across a gap of this length.
pub spec fn Rulebook.lets_bridge(self, a: Size, b: Size, length: Int) -> Bool {
  @greatest_gap(a, b) is some(gap) and length <= gap
}

pub spec fn Rulebook.is_silent(self, a: Size, overlap: Overlap, b: Size) -> Bool {
  every action: Action { not @says(action, a, overlap, b) }
}

// Spans with the same extent can't always follow a rule to nest.
pub spec fn Rulebook.cannot_nest(self, a: Size, overlap: Overlap, b: Size) -> Bool {
  overlap == :same
    and (every action: Action { @says(action, a, overlap, b) == (action == :nest) })
    and (a == b or @lets_nest(a, b) != @lets_nest(b, a))
}

pub spec fn Rulebook.lets_nest(self, outer: Size, inner: Size) -> Bool {
  @containing_rule(outer, inner) == :nest
}

pub spec fn Rulebook.can_hold(self, outer: Region, inner: Region) -> Bool {
  outer.extent.start <= inner.extent.start
    and inner.extent.end <= outer.extent.end
    and @lets_nest(outer.kind, inner.kind)
    and (outer.extent != inner.extent or @is_above(outer.kind, inner.kind))
}

spec fn Rulebook.is_above(self, outer: Size, inner: Size) -> Bool {
  outer < @layers.size and inner < @layers.size and @layers[outer] < @layers[inner]
}

// Whether two regions may both survive.
pub spec fn Rulebook.get_along(self, a: Region, b: Region) -> Bool {
  a.extent.end <= b.extent.start
    or b.extent.end <= a.extent.start
    or @can_hold(a, b)
    or @can_hold(b, a)
}

// Orders the kinds so that one which can hold another, and can't be held by it, comes first. That
// kind has fewer kinds above it, unless such rules form a circle, which no order could satisfy.
fn layers_of(kind_count: Size, containing: Map<(Size, Size), Action>) -> List<(Int, Size)> {
  var holders = List.filled(kind_count, List<Int>())
  for (outer, inner), action in containing {
    if action == :nest and containing.get((inner, outer)) != :nest { holders[inner].push(outer) }
  }

  held_by = Graph.of_lists(holders)
  List.filled_by(kind_count, kind => (held_by.reachable([kind]).size, Size(kind)))
}

fn partners_of(kind_count: Size, joining: Map<(Size, Size), Int>) -> List<List<Size>> {
  var partners = List.filled(kind_count, List<Size>())
  for (a, b), _ in joining {
    partners[a].push(b)
    if a != b { partners[b].push(a) }
  }

  partners
}
