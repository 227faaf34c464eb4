// Stretches of the sequence, and the ways in which two of them can overlap.

// The positions from start up to, but not including, end.
pub data Extent { start: Int, end: Int } where start < end

// How one span lies against another that it overlaps.
pub type Overlap = crosses | inside | around | same

pub type Side = left | right

// Extents that only touch don't overlap.
pub fn Extent.overlaps(self, other: Extent) -> Bool { @start < other.end and other.start < @end }

pub fn Extent.covers(self, other: Extent) -> Bool { @start <= other.start and other.end <= @end }

// Whether this extent goes beyond the other at both ends.
pub fn Extent.surrounds(self, other: Extent) -> Bool { @start < other.start and other.end < @end }

// Returns the shortest extent that covers both.
pub fn Extent.hull(self, other: Extent) -> Extent {
  Extent { start: min(@start, other.start), end: max(@end, other.end) }
}

// Returns the distance between two extents, which is 0 if they touch and negative if they overlap.
pub fn Extent.gap_to(self, other: Extent) -> i128 {
  i128(max(@start, other.start)) - i128(min(@end, other.end))
}

// Returns the gap between two extents that don't overlap, with the nearest position of each. So it
// isn't empty even if they touch.
pub fn Extent.seam_with(self, other: Extent) -> Extent {
  Extent { start: min(@end, other.end) - 1, end: max(@start, other.start) + 1 }
}

// This is unsigned, since the longest extents don't fit in an Int.
pub fn Extent.length(self) -> u64 { u64(i128(@end) - i128(@start)) }

// Says how this extent lies against one that it overlaps.
pub fn Extent.against(self, other: Extent) -> Overlap {
  claim match result {
    :same => self == other
    :inside => self != other and other.start <= @start and @end <= other.end
    :around => self != other and @start <= other.start and other.end <= @end
    :crosses =>
      @start < other.start and @end < other.end or other.start < @start and other.end < @end
  }

  overlap_of(@covers(other), other.covers(self))
}

table overlap_of(covers: Bool, is_covered: Bool) -> Overlap {
  true  | true  => :same
  true  | false => :around
  false | true  => :inside
  false | false => :crosses
}

pub spec fn Extent.has(self, position: Int) -> Bool { @start <= position < @end }

// Whether this part of a longer extent has a position of it, and the next one if there is one.
// Parts that do so for every position leave no gap in the whole, and don't just touch.
pub spec fn Extent.carries(self, position: Int, whole: Extent) -> Bool {
  @start <= position and min(position + 2, whole.end) <= @end
}
