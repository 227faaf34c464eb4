// Lemmas that carry what core/ proves of contenders and survivors over to candidates and spans.
part of overlaps

proof fn Table.account_holds_for_spans(
  self,
  candidate: Candidate<K>,
  contender: Contender,
  fate: Fate,
  spans: [Span<K>],
  survivors: [Survivor],
) {
  require @stands_for(contender, candidate), spans.size == survivors.size
  require every at, span in spans { @is_span_of(span, survivors[at].region) }
  require tournament.accounts_for(contender.region.extent, fate, tournament.extents_of(survivors))
  claim accounts_for(candidate, fate, spans)

  unfold tournament.accounts_for(contender.region.extent, fate, tournament.extents_of(survivors))
  unfold accounts_for(candidate, fate, spans)
}
