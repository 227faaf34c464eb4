// Lemmas that carry what core/ proves of contenders and survivors over to candidates and spans.
part of overlaps

proof fn Table.account_holds_for_spans(
  self,
  candidate: Candidate<K>,
  contender: Contender,
  fate: Fate,
  spans: [Span<K>],
  survivors: [Survivor],
) {
  require @stands_for(contender, candidate), spans.size == survivors.size
  require every at, span in spans { @is_span_of(span, survivors[at].region) }
  require tournament.accounts_for(contender.region.extent, fate, tournament.extents_of(survivors))
  claim accounts_for(candidate, fate, spans)

  unfold tournament.accounts_for(contender.region.extent, fate, tournament.extents_of(survivors))
  unfold accounts_for(candidate, fate, spans)
}

proof fn Table.span_was_found(
  self,
  span: Span<K>,
  at: Size,
  extent: Extent,
  candidates: [Candidate<K>],
  contenders: [Contender],
  fates: [Fate],
  by_contender: Map<Contender, Fate>,
) {
  require span.start == extent.start, span.end == extent.end
  require contenders.size == candidates.size, fates.size == candidates.size
  require every i, each in contenders {
    @stands_for(each, candidates[i]) and by_contender.get(each) == fates[i]
  }

  require every each, _ in by_contender { contenders.has(each) }
  require tournament.was_found(extent, at, by_contender)
  claim was_found(span, at, candidates, fates)

  unfold tournament.was_found(extent, at, by_contender)
  unfold was_found(span, at, candidates, fates)
}
