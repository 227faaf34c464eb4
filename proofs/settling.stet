// Lemmas that carry what core/ proves of contenders and survivors over to candidates and spans.
part of overlaps

proof fn Table.account_holds_for_spans(
  self,
  candidate: Candidate<K>,
  contender: Contender,
  fate: Fate,
  spans: [Span<K>],
  survivors: [Survivor],
) {
  require @stands_for(contender, candidate), spans.size == survivors.size
  require every at, span in spans { @is_span_of(span, survivors[at]) }
  require tournament.accounts_for(contender.region.extent, fate, tournament.extents_of(survivors))
  claim accounts_for(candidate, fate, spans)

  unfold tournament.accounts_for(contender.region.extent, fate, tournament.extents_of(survivors))
  unfold accounts_for(candidate, fate, spans)
}

proof fn Table.span_was_found(
  self,
  span: Span<K>,
  at: Size,
  extent: Extent,
  candidates: [Candidate<K>],
  contenders: [Contender],
  fates: [Fate],
  by_contender: Map<Contender, Fate>,
) {
  require span.start == extent.start, span.end == extent.end
  require contenders.size == candidates.size, fates.size == candidates.size
  require every i, each in contenders {
    @stands_for(each, candidates[i]) and by_contender.get(each) == fates[i]
  }

  require every each, _ in by_contender { contenders.has(each) }
  require tournament.was_found(extent, at, by_contender)
  claim was_found(span, at, candidates, fates)

  unfold tournament.was_found(extent, at, by_contender)
  unfold was_found(span, at, candidates, fates)
}

// The keys that the code sorts by give the order of precedence.
proof fn Table.keys_follow_precedence(
  self,
  a: Candidate<K>,
  b: Candidate<K>,
  x: Contender,
  y: Contender,
) {
  require @stands_for(x, a), @stands_for(y, b)
  claim @is_stronger(a, b) == x.beats(y)

  precedence.scores_sort_as_confidences(b.confidence, a.confidence)
  unfold @is_stronger(a, b)
}

proof fn Table.span_is_led(
  self,
  span: Span<K>,
  at: Size,
  sources: [Size],
  candidates: [Candidate<K>],
  contenders: [Contender],
  fates: [Fate],
  results: tournament.Results,
) {
  require at < results.survivors.size,
    at < results.leads.size,
    @is_span_of(span, results.survivors[at])
  require contenders.size == candidates.size, fates.size == candidates.size
  require every i, each in contenders {
    @stands_for(each, candidates[i]) and results.fates.get(each) == fates[i]
  }

  require every each, _ in results.fates { contenders.has(each) }
  require are_sources_of(at, sources, fates), are_strongest_first(sources, contenders)
  require tournament.is_led_by(results.survivors[at], at, results.leads[at], results.fates)
  claim @is_led_by_strongest(span, sources, candidates, fates)

  lead = results.leads[at]
  prove any source in sources { contenders[source] == lead }
  prove contenders[sources[0]] == lead
  precedence.score_gives_back(candidates[sources[0]].confidence)
  prove every i in sources {
    every j in sources {
      @is_stronger(candidates[i], candidates[j]) == contenders[i].beats(contenders[j])
    }
  } by {
    @keys_follow_precedence(candidates[i], candidates[j], contenders[i], contenders[j])
  }

  unfold @is_led_by_strongest(span, sources, candidates, fates)
}
