// The spans that have survived so far. The ways of finding them are in search/.
part terms/board, proofs/pieces

import ./extent { Extent }
import ./precedence { Contender, Score }
import ./rulebook { Region, Rulebook }
import ./search/crowds { Surveyor }
import ./search/indexes { Indexes }

// Survivors are numbered as they arrive, so the stronger of two has the lower id.
pub data Survivor { id: Size, region: Region, score: Score }

pub type Slot = standing(Survivor) | merged_into(Size)

// Where an id ended up in the forest, and whether that's because a stronger span took it in.
pub data Placement { position: Size, is_merged: Bool }

pub type Board {
  pub readonly rules: read Rulebook,  // A copy would make every call pay for the whole table.
  slots: List<Slot>,
  pub readonly indexes: Indexes,
  // For each id, the extent that it has, or that it had when it was merged away.
  pub readonly ground: ProofOnly<List<Extent>>,
  pub readonly arrivals: ProofOnly<List<Arrival>>,
  // For each id, the survivor that it's now part of.
  pub readonly homes: ProofOnly<List<Size>>,
}
  // No two survivors cross, and none is inside another unless the rules let it nest there.
  claim every i, first in @slots {
    every j, second in @slots {
      if i != j and first is :standing(a) and second is :standing(b) {
        @rules.get_along(a.region, b.region)
      }
    }
  }

  // The indexes have just the survivors.
  claim @indexes.are_in_step_with(@slots)

  // What was merged away is covered by the stronger span that took it in.
  claim @ground.size == @slots.size
  claim every id, slot in @slots {
    match slot {
      :standing(survivor) => @ground[id] == survivor.region.extent
      :merged_into(stronger) => stronger < id and @ground[stronger].covers(@ground[id])
    }
  }

  // A survivor takes after the first piece in it, and is made of its pieces and the bridges
  // between.
  claim @arrivals.size == @slots.size and @homes.size == @slots.size
  claim every id, slot in @slots {
    match slot {
      :standing(survivor) => @homes[id] == id and survivor.takes_after(@arrivals[id].contender)
      :merged_into(stronger) => @homes[id] == @homes[stronger]
    }
  }

  claim every id, home in @homes { home <= id and @slots[home] is :standing(_) }
  claim every id, slot in @slots {
    if slot is :standing(survivor) {
      is_made_of(@rules, survivor.region.extent, id, @arrivals, @homes)
    }
  }

  // Nothing is merged without a rule.
  claim every id, home in @homes { home == id or merged_by_rule(@rules, id, @arrivals, @homes) }

  // The pieces arrived from the strongest to the weakest.
  claim every id, later in @arrivals { none_is_beaten(@arrivals[..id], later.contender) }

pub fn Board.new(rules: Rulebook) -> Board {
  claim identical(result.rules, rules) and result.arrivals.is_empty()

  Board {
    rules,
    slots: [],
    indexes: Indexes(),
    ground: proof_only([]),
    arrivals: proof_only([]),
    homes: proof_only([]),
  }
}

pub fn Board.next_id(self) -> Size { @slots.size }

pub fn Board.survivor(self, id: Size) -> Survivor { standing(@slots[id]) }

// Returns the survivors that overlap an extent, in no particular order. It stops once it has as
// many as the limit.
pub fn Board.overlapping(self, extent: Extent, limit: Int = Int.max_value()) -> List<Survivor> {
  claim every found in result {
    @at(found.id) == found and found.region.extent.overlaps(extent)
  }

  claim every id in 0..@next_id() {
    if @at(id) is some(survivor) and survivor.region.extent.overlaps(extent) {
      result.has(survivor) or result.size >= limit
    }
  }

  @indexes.by_extent.overlapping(extent, limit).map(id => @survivor(id))
}

// Gives out the next id, and puts the span that holds that newcomer on the board, in place of the
// survivors that it merged with. The span's id is the lowest of all those.
pub fn Board.admit(edit self, span: Survivor, replaced: Set<Size>, arrival: ProofOnly<Arrival>) {
  proved require @can_replace(span, replaced)
  proved require @is_union(span, replaced, arrival.extent)
  proved require span.takes_after((@arrivals + [arrival])[span.id].contender)
  proved require @follows_rules(span, replaced)
  proved require @welcomes(span, replaced, arrival.contender.region.kind)
  proved require none_is_beaten(@arrivals, arrival.contender)
  proved require @has_room_for(span.region, replaced)
  claim identical(@rules, old @rules)
  claim @ground.size == old @ground.size + 1 and @ground[old @ground.size] == span.region.extent
  claim only_grew(old @ground, @ground)
  claim @arrivals == old @arrivals + [arrival] and @at(span.id) == span

  spec homes = @homes.map(home => if replaced.has(home) { span.id } else { home }) + [span.id]
  spec arrivals = @arrivals + [arrival]
  proof @newcomer_fits_in(span, replaced, arrival, homes)
  proof @merger_is_made_of_its_pieces(span, replaced, arrival.extent, arrivals, homes)
  proof @others_keep_their_pieces(span, replaced, arrivals, homes)
  proof @merges_keep_their_rules(span, replaced, arrivals, homes)
  @homes = proof_only(homes)
  @arrivals = proof_only(arrivals)
  @ground = proof_only((@ground + [span.region.extent]).with_item_at(span.id, span.region.extent))
  @slots.push(:merged_into(span.id))
  put_in_place(@rules, edit @slots, edit @indexes, span, replaced)
}

// Puts a joined span on the board, in place of the two that joined and any that it merged with. Its
// id is the lowest of theirs.
pub fn Board.join(edit self, span: Survivor, replaced: Set<Size>, seam: ProofOnly<Extent>) {
  proved require @can_replace(span, replaced) and replaced.has(span.id)
  proved require @is_seam(seam, replaced) and @is_union(span, replaced, seam)
  proved require span.takes_after(@arrivals[span.id].contender)
  proved require @follows_rules(span, replaced)
  proved require @has_room_for(span.region, replaced)
  claim identical(@rules, old @rules) and only_grew(old @ground, @ground)
  claim @arrivals == old @arrivals and @at(span.id) == span

  spec homes = @homes.map(home => if replaced.has(home) { span.id } else { home })
  proof @seam_is_a_bridge(span, replaced, seam, homes)
  proof @merger_is_made_of_its_pieces(span, replaced, seam, @arrivals, homes)
  proof @others_keep_their_pieces(span, replaced, @arrivals, homes)
  proof @merges_keep_their_rules(span, replaced, @arrivals, homes)
  @homes = proof_only(homes)
  @ground = proof_only(@ground.with_item_at(span.id, span.region.extent))
  put_in_place(@rules, edit @slots, edit @indexes, span, replaced)
}

// This takes the board's parts, since the board's claims don't hold until it's done.
fn put_in_place(
  rules: Rulebook,
  edit slots: List<Slot>,
  edit indexes: Indexes,
  span: Survivor,
  replaced: Set<Size>,
) {
  proved require indexes.are_in_step_with(slots) and span.id < slots.size
  proved require replaced.has(span.id) or slots[span.id] is :merged_into(_)
  proved require every id in replaced { id < slots.size and slots[id] is :standing(_) }
  claim indexes.are_in_step_with(slots) and slots.size == (old slots).size
  claim every id, slot in slots {
    if id == span.id {
      slot == :standing(span)
    } else if replaced.has(id) {
      slot == :merged_into(span.id)
    } else {
      slot == (old slots)[id]
    }
  }

  spec before = slots
  for id in replaced {
    invariant slots.size == before.size
    invariant every i, slot in slots {
      if replaced.has(i) and not _rest.has(i) {
        slot == :merged_into(span.id)
      } else {
        slot == before[i]
      }
    }

    invariant indexes.are_in_step_with(slots)

    indexes.remove(standing(slots[id]))
    slots[id] = :merged_into(span.id)
  }

  slots[span.id] = :standing(span)
  indexes.add(rules, slots, span)
}

// Lets the searches learn from what a merge or a join cost. This changes only their speed.
pub fn Board.tune(edit self, surveyor: Surveyor) {
  claim @was_only_tuned(old self)

  @indexes.for_crowds.tune(surveyor, @slots)
}

// Returns the survivors by their starts, with each one ahead of those that it holds.
pub fn Board.in_reading_order(self) -> List<Survivor> {
  claim is_in_reading_order(@rules, result) and @is_listed_by(result)

  @survivors().sorted_by(survivor => @rules.reading_key(survivor.region))
}

// Returns the placement of each id, given a list of all the survivors.
pub fn Board.placements_in(self, order: [Survivor]) -> List<Placement> {
  proved require @is_listed_by(order)
  claim result.size == @ground.size
  claim every id, placement in result { is_within(@ground[id], order, placement.position) }
  claim every id, placement in result {
    order.get(placement.position)?.id == @homes[id] and placement.is_merged == (@homes[id] != id)
  }

  var positions = List.filled(@slots.size, Size(0))
  for position, survivor in order {
    invariant every earlier in order[..position] { order.get(positions[earlier.id]) == earlier }

    positions[survivor.id] = position
  }

  var placements = List<Placement>()
  for id, slot in @slots {
    invariant placements.size == id

    placements.push(match slot {
      :standing(_) => Placement { position: positions[id], is_merged: false }
      :merged_into(stronger) => Placement {
        position: placements[stronger].position,
        is_merged: true,
      }
    })
  }

  placements
}

fn standing(slot: Slot) -> Survivor {
  :standing(survivor) = slot else panic("a survivor that was merged away is still in use")
  survivor
}

fn Board.survivors(self) -> List<Survivor> {
  claim all_get_along(@rules, result) and @is_listed_by(result)

  @slots.filter_map(slot => if slot is :standing(survivor) { survivor } else { none })
}
