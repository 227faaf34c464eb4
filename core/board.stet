// The spans that have survived so far.
import ./extent { Extent }
import ./index { Index }
import ./precedence { Score }
import ./rulebook { Region, Rulebook }

// Survivors are numbered as they arrive, so the stronger of two has the lower id.
pub data Survivor { id: Size, region: Region, score: Score }

type Slot = standing(Survivor) | merged_into(Size)

// Where an id ended up in the forest, and whether that's because a stronger span took it in.
pub data Placement { position: Size, is_merged: Bool }

pub type Board { pub readonly rules: Rulebook, slots: List<Slot>, index: Index }

pub fn Board.new(take rules: Rulebook) -> Board { Board { rules, slots: [], index: Index() } }

pub fn Board.next_id(self) -> Size { @slots.size }

// Returns the survivors that overlap an extent, in no particular order.
pub fn Board.overlapping(self, extent: Extent) -> List<Survivor> {
  @index.overlapping(extent).map(id => standing(@slots[id]))
}

// Gives out the next id, and puts the span that holds that newcomer on the board, in place of the
// survivors that it merged with. The span's id is the lowest of all those.
pub fn Board.admit(edit self, span: Survivor, replaced: Set<Size>) {
  @slots.push(:merged_into(span.id))
  for id in replaced {
    @index.remove(id, standing(@slots[id]).region.extent)
    @slots[id] = :merged_into(span.id)
  }

  @slots[span.id] = :standing(span)
  @index.add(span.id, span.region.extent)
}

// Returns the survivors by their starts, with each one ahead of those that it holds.
pub fn Board.in_reading_order(self) -> List<Survivor> {
  @survivors().sorted_by(survivor => {
    region = survivor.region
    (region.extent.start, ~region.extent.end, @rules.layers[region.kind])
  })
}

// Returns the placement of each id, given a list of all the survivors.
pub fn Board.placements_in(self, order: [Survivor]) -> List<Placement> {
  var positions = List.filled(@slots.size, Size(0))
  for position, survivor in order { positions[survivor.id] = position }

  var placements = List<Placement>()
  for id, slot in @slots {
    placements.push(match slot {
      :standing(_) => Placement { position: positions[id], is_merged: false }
      :merged_into(stronger) => Placement {
        position: placements[stronger].position,
        is_merged: true,
      }
    })
  }

  placements
}

fn standing(slot: Slot) -> Survivor {
  :standing(survivor) = slot else panic("a survivor that was merged away is still in use")
  survivor
}

fn Board.survivors(self) -> List<Survivor> {
  @slots.filter_map(slot => if slot is :standing(survivor) { survivor } else { none })
}
