// A lemma that carries what's known of a record's slivers over to its fate.
part of trim

pub proof fn fate_is_cleared(
  whole: Extent,
  least_length: Int,
  record: Record,
  ground: [Extent],
  placements: [Placement],
  spans: [Extent],
) {
  require record.is_true_to(ground), record.accounts_for(whole), placements.size == ground.size
  require are_cleared(whole, least_length, record.pieces, record.losses)
  require every id, placement in placements {
    spans.get(placement.position) is some(span) and span.covers(ground[id])
  }

  claim if record.fate(placements) returns fate { is_cleared(whole, least_length, fate, spans) }

  if record.fate(placements) returns fate {
    unfold are_cleared(whole, least_length, record.pieces, record.losses)
    prove every k, piece in record.pieces { is_kept(piece, fate, spans) } by {
      prove fate.spans.has(placements[record.survivors[k]].position)
    }

    prove every loss in fate.losses {
      if loss.reason is :too_short { is_sliver(loss, whole, least_length, fate.losses) }
    }
  }
}
