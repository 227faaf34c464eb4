// The user's table, with each kind replaced by its position in the table's list of kinds.
part terms/rulebook

import graph { Graph }
import ./extent { Extent, Overlap }

// What becomes of the weaker of two spans that overlap.
pub type Action = drop | trim | merge | nest

pub type CrossingAction = Action where it != :nest

pub data Traits { priority: Int, is_indivisible: Bool, least_length: Int }

// An extent and its kind, which is all that the rules look at.
pub data Region { extent: Extent, kind: Size }

pub type Rulebook {
  pub readonly kinds: List<Traits>,
  // Of two spans that have the same extent, the one whose kind has the lower layer is the outer.
  pub readonly layers: List<(Int, Size)>,
  pub readonly partners: List<List<Size>>,  // For each kind, those that it has a rule to join.
  crossing: Map<(Size, Size), CrossingAction>,
  containing: Map<(Size, Size), Action>,
  joining: Map<(Size, Size), Int>,
}
  claim @layers.size == @kinds.size
  claim every kind, layer in @layers { layer.1 == kind }

// The keys of crossing and joining have the lower kind first, and those of containing the outer.
pub fn Rulebook.new(
  take kinds: List<Traits>,
  take crossing: Map<(Size, Size), CrossingAction>,
  take containing: Map<(Size, Size), Action>,
  take joining: Map<(Size, Size), Int>,
) -> Rulebook {
  layers = layers_of(kinds.size, containing)
  partners = partners_of(kinds.size, joining)
  Rulebook { layers, partners, kinds, crossing, containing, joining }
}

// Returns what the table says about two regions that overlap, or none if it has no rule that they
// can follow. It makes no difference which of the two is given first.
pub fn Rulebook.action(self, a: Region, b: Region) -> Action? {
  claim if result == :nest { @can_hold(a, b) or @can_hold(b, a) }
  claim if result is some(action) { @says(action, a.kind, a.extent.against(b.extent), b.kind) }
  claim if result is none {
    @is_silent(a.kind, a.extent.against(b.extent), b.kind)
      or @cannot_nest(a.kind, a.extent.against(b.extent), b.kind)
  }

  match a.extent.against(b.extent) {
    :crosses => @action_on_crossing(a.kind, b.kind)
    :around => @action_on_containing(a.kind, b.kind)
    :inside => @action_on_containing(b.kind, a.kind)
    :same => if @layers[a.kind] < @layers[b.kind] {
      @action_on_same_extent(a.kind, b.kind)
    } else {
      @action_on_same_extent(b.kind, a.kind)
    }
  }
}

fn Rulebook.action_on_crossing(self, a: Size, b: Size) -> Action? {
  if @crossing.get((min(a, b), max(a, b))) is some(action) { action } else { @implied_action(a, b) }
}

fn Rulebook.action_on_containing(self, outer: Size, inner: Size) -> Action? {
  @containing.get((outer, inner)) else @implied_action(outer, inner)
}

// Kinds that join also merge, in each way of overlapping that has no rule of its own.
fn Rulebook.implied_action(self, a: Size, b: Size) -> Action? {
  if @greatest_gap(a, b) is none { none } else { :merge }
}

// Returns the longest gap that spans of these kinds join across, or none if they never join.
pub fn Rulebook.greatest_gap(self, a: Size, b: Size) -> Int? {
  @joining.get((min(a, b), max(a, b)))
}

// Whether two regions are apart, and within the gap of a rule to join their kinds.
pub fn Rulebook.can_join(self, a: Region, b: Region) -> Bool {
  @greatest_gap(a.kind, b.kind) is some(gap) and 0 <= a.extent.gap_to(b.extent) <= gap
}

pub fn Rulebook.has_joins(self) -> Bool { not @joining.is_empty() }

pub fn Rulebook.ever_joins(self, kind: Size) -> Bool { not @partners[kind].is_empty() }

// Each of the two contains the other, so both rules apply, and the one that loses less is followed.
fn Rulebook.action_on_same_extent(self, outer: Size, inner: Size) -> Action? {
  forward = @action_on_containing(outer, inner)
  backward = @action_on_containing(inner, outer)

  // A span that's nested in its own double would tell the user nothing.
  if forward == :nest and outer != inner { return :nest }
  if forward == :merge or backward == :merge { return :merge }
  if forward == :trim or backward == :trim { return :trim }
  if forward == :drop or backward == :drop { :drop } else { none }
}

// Whether two regions have the same extent, and a rule to nest one way round or the other.
pub fn Rulebook.would_nest_on_one_extent(self, a: Region, b: Region) -> Bool {
  a.extent == b.extent
    and (@containing.get((a.kind, b.kind)) == :nest or @containing.get((b.kind, a.kind)) == :nest)
}

// Sorts regions by their starts, with each one ahead of those that it holds. `~` puts the later end
// first. It reverses the order of Ints as `-` would, but can't overflow.
pub fn Rulebook.reading_key(self, region: Region) -> (Int, Int, (Int, Size)) {
  (region.extent.start, ~region.extent.end, @layers[region.kind])
}

// Orders the kinds so that one which can hold another, and can't be held by it, comes first. That
// kind has fewer kinds above it, unless such rules form a circle, which no order could satisfy.
fn layers_of(kind_count: Size, containing: Map<(Size, Size), Action>) -> List<(Int, Size)> {
  var holders = List.filled(kind_count, List<Int>())
  for (outer, inner), action in containing {
    if action == :nest and containing.get((inner, outer)) != :nest { holders[inner].push(outer) }
  }

  held_by = Graph.of_lists(holders)
  List.filled_by(kind_count, kind => (held_by.reachable([kind]).size, Size(kind)))
}

fn partners_of(kind_count: Size, joining: Map<(Size, Size), Int>) -> List<List<Size>> {
  var partners = List.filled(kind_count, List<Size>())
  for (a, b), _ in joining {
    partners[a].push(b)
    if a != b { partners[b].push(a) }
  }

  partners
}
