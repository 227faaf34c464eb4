// The terms that the claims in merge.stet are written in. None of this is compiled.
part of merge

spec fn Draft.is_sound(self, board: Board) -> Bool {
  board.can_replace(@merged, @members)
    and @merged.region.extent.covers(@unchecked)
    and every id in 0..board.next_id() {
      if board.at(id) is some(other) and not @members.has(id) {
        other.region.extent.overlaps(@unchecked)
          or not other.region.extent.overlaps(@merged.region.extent)
          or board.rules.can_hold(@merged.region, other.region)
      }
    }
}

// What a span grew from. A merge starts with a newcomer, and a join with the seam between two
// survivors.
spec type Origin = newcomer(Survivor) | seam(Extent)

// Whether the span is made of its origin and the members, as the rules allow, and has the kind and
// score of the one whose id it has.
spec fn Draft.is_merger(self, board: Board) -> Bool {
  board.follows_rules(@merged, @members) and match @origin {
    :newcomer(newcomer) => is_led_by(@merged, board.at(@merged.id) else newcomer)
      and board.is_union(@merged, @members, newcomer.region.extent)
      and board.welcomes(@merged, @members, newcomer.region.kind)
    :seam(seam) => @members.has(@merged.id)
      and (board.at(@merged.id) is some(lead) and is_led_by(@merged, lead))
      and board.is_union(@merged, @members, seam)
  }
}

spec fn Draft.grew_from(self, before: Draft) -> Bool {
  identical(@origin, before.origin) and every id in before.members { @members.has(id) }
}

spec fn is_led_by(merged: Survivor, lead: Survivor) -> Bool {
  merged.region.kind == lead.region.kind and merged.score == lead.score
}
