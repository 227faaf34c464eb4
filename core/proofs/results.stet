// Lemmas that carry what's known of the board and the records over to the results.
part of tournament

proof fn nothing_goes_missing(
  extent: Extent,
  record: Record,
  ground: [Extent],
  placements: [Placement],
  spans: [Extent],
) {
  require record.is_true_to(ground), record.accounts_for(extent), placements.size == ground.size
  require every id, placement in placements {
    spans.get(placement.position) is some(span) and span.covers(ground[id])
  }

  claim if record.fate(placements) returns fate { accounts_for(extent, fate, spans) }

  if record.fate(placements) returns fate {
    prove every position in extent.start..extent.end {
      if times_lost(record.losses, position) != 1 {
        any at in fate.spans { spans[at].has(position) }
      }
    } by {
      prove times_held(record.pieces, position) == 1
      if record.pieces.find_where(piece => piece.has(position)) is some(k) {
        prove fate.spans.has(placements[record.survivors[k]].position)
      }
    }

    unfold accounts_for(extent, fate, spans)
  }
}
