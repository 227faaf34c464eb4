// Works out what a merge or a join would make, without changing the board, so that it can be called
// off. Each plan adds to `looks` the number of survivors that it looked at.
part terms/merge

import ./board { Board, Survivor }
import ./extent { Extent }
import ./search/crowds

pub data Merger {
  merged: Survivor,    // It has the id, kind and score of its strongest member.
  members: Set<Size>,  // The survivors that it replaces.
}

pub type Plan = go_ahead(Merger) | blocked_by(Survivor)

// A merger that's still growing. Every survivor that misses `unchecked` is known to be clear of
// the merged span, or to nest in it. That keeps a long chain of merges from looking again at all
// that the span already holds.
type Draft { merged: Survivor, members: Set<Size>, unchecked: Extent }

// Merges a newcomer with all that it can.
pub fn plan(board: Board, newcomer: Survivor, edit looks: Int) -> Plan {
  proved require newcomer.id == board.next_id()
  claim if result is :go_ahead(merger) { merger.is_ready(board, :newcomer(newcomer)) }
  claim if result is :blocked_by(blocker) { board.at(blocker.id) == blocker }

  draft = Draft { merged: newcomer, members: Set(), unchecked: newcomer.region.extent }
  grow(board, draft, edit looks, proof_only(Origin.newcomer(newcomer)))
}

// Makes one span of two survivors and the gap between them, and merges that with all that it can.
pub fn plan_join(board: Board, a: Survivor, b: Survivor, edit looks: Int) -> Plan {
  proved require board.at(a.id) == a and board.at(b.id) == b
  proved require board.rules.can_join(a.region, b.region)

  spec link = a.region.extent.seam_with(b.region.extent)
  claim if result is :go_ahead(merger) {
    merger.members.has(a.id) and merger.members.has(b.id) and merger.is_ready(board, :seam(link))
  }

  (lead, follower) = if a.id < b.id { (a, b) } else { (b, a) }

  // Whatever overlaps one of the two and misses the seam is inside that one. So a span that grows
  // by many joins doesn't look again at all that it holds.
  seam = a.region.extent.seam_with(b.region.extent)
  var draft = Draft { merged: lead, members: Set.of([lead.id]), unchecked: seam }
  draft.merged.region.extent = lead.region.extent.hull(seam)
  spec origin = Origin.seam(seam)
  draft.absorb(follower, proof_only(board), proof_only(origin))
  grow(board, draft, edit looks, proof_only(origin))
}

// Grows a draft until nothing else merges with it. It's blocked by the strongest survivor that it
// then overlaps and can't nest with.
fn grow(board: Board, take draft: Draft, edit looks: Int, origin: ProofOnly<Origin>) -> Plan {
  proved require draft.is_sound(board) and is_merger_of(board, origin, draft.merged, draft.members)
  claim terminates
  claim if result is :go_ahead(merger) {
    merger.is_ready(board, origin) and every id in (old draft).members { merger.members.has(id) }
  }

  claim if result is :blocked_by(blocker) { board.at(blocker.id) == blocker }

  loop {
    decreases board.next_id() - draft.members.size
    invariant draft.is_sound(board) and every id in (old draft).members { draft.members.has(id) }
    invariant is_merger_of(board, origin, draft.merged, draft.members)

    proof pigeonhole_in_range(draft.members.keys(), id => id, 0, board.next_id())
    region = draft.merged.region
    survey = crowds.survey(board, draft.unchecked, draft.members)
    looks += survey.listed.size
    var joiners = survey.listed.filter(other => board.rules.action(region, other.region) == :merge)

    // If no joiner would change the span's kind or extent, what blocks it now always will.
    if joiners.all(each => each.id > draft.merged.id and region.extent.covers(each.region.extent)) {
      blockers = survey.listed.filter(other => {
        board.rules.action(region, other.region) is not some(:nest | :merge)
      })

      if blockers.min_by(each => each.id) is some(blocker) { return :blocked_by(blocker) }
    }

    strongest = joiners.min_by(joiner => joiner.id)
      else return :go_ahead(Merger { merged: draft.merged, members: draft.members })

    // A stronger joiner gives the span its kind, so the others have to be asked again. Otherwise
    // a weak bridge could fuse two kinds that the table keeps apart.
    if strongest.id < draft.merged.id {
      draft.absorb(strongest, proof_only(board), proof_only(origin))
    } else {
      if survey.is_abridged {
        joiners = crowds.unabridged(board, joiners, draft.unchecked, draft.members)
      }

      draft.absorb_weaker(joiners, proof_only(board), proof_only(origin))
    }
  }
}

fn Draft.absorb_weaker(
  edit self,
  joiners: [Survivor],
  board: ProofOnly<Board>,
  origin: ProofOnly<Origin>,
) {
  proved require @is_sound(board) and is_merger_of(board, origin, @merged, @members)
  proved require joiners.size > 0 and every joiner in joiners {
    crowds.is_met(board, joiner, @unchecked, @members)
      and joiner.id >= @merged.id
      and board.rules.lets_merge(@merged.region.kind, joiner.region.kind)
  }

  claim @is_sound(board) and is_merger_of(board, origin, @merged, @members)
  claim @members.size > (old @members).size and every id in old @members { @members.has(id) }

  spec first = self
  for at, joiner in joiners {
    invariant if at == 0 { identical(self, first) } else { @members.size > first.members.size }
    invariant @is_sound(board) and @unchecked.covers(first.unchecked)
    invariant @merged.id == first.merged.id
    invariant every id in first.members { @members.has(id) }

    @absorb(joiner, proof_only(board), proof_only(origin))
  }
}

fn Draft.absorb(edit self, joiner: Survivor, board: ProofOnly<Board>, origin: ProofOnly<Origin>) {
  proved require @is_sound(board) and is_merger_of(board, origin, @merged, @members)
  proved require board.at(joiner.id) == joiner and joiner.region.extent.overlaps(@unchecked)
  proved require board.rules.lets_merge(@merged.region.kind, joiner.region.kind)
  claim @is_sound(board) and @unchecked.covers(old @unchecked)
  claim is_merger_of(board, origin, @merged, @members)
  claim @merged.id == min(old @merged.id, joiner.id)
  claim (old @members).has(joiner.id) or @members.size > (old @members).size

  (lead, follower) = if joiner.id < @merged.id { (joiner, @merged) } else { (@merged, joiner) }

  // What the follower holds is about to be held by another kind.
  if follower.region.kind != lead.region.kind {
    @unchecked = @unchecked.hull(follower.region.extent)
  }

  @merged = lead
  @merged.region.extent = lead.region.extent.hull(follower.region.extent)
  @members.add(joiner.id)
}
