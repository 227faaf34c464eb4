// The spans that have survived so far.
import ./extent { Extent }
import ./precedence { Score }
import ./rulebook { Region, Rulebook }

// Survivors are numbered as they arrive, so the stronger of two has the lower id.
pub data Survivor { id: Size, region: Region, score: Score }

pub type Board { pub readonly rules: Rulebook, survivors: List<Survivor> }

pub fn Board.new(take rules: Rulebook) -> Board { Board { rules, survivors: [] } }

// Returns the survivors that overlap an extent, in no particular order.
pub fn Board.overlapping(self, extent: Extent) -> List<Survivor> {
  @survivors.filter(survivor => survivor.region.extent.overlaps(extent))
}

// Adds a survivor, and returns its id.
pub fn Board.add(edit self, region: Region, score: Score) -> Size {
  id = @survivors.size
  @survivors.push(Survivor { id, region, score })
  id
}

// Returns the survivors by their starts, with each one ahead of those that it holds.
pub fn Board.in_reading_order(self) -> List<Survivor> {
  @survivors.sorted_by(survivor => {
    region = survivor.region
    (region.extent.start, ~region.extent.end, @rules.layers[region.kind])
  })
}

// Returns, for each id, where that survivor is in a list of them all.
pub fn Board.positions_in(self, order: [Survivor]) -> List<Size> {
  var positions = List.filled(@survivors.size, Size(0))
  for position, survivor in order { positions[survivor.id] = position }
  positions
}
