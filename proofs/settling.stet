// Lemmas that carry what core/ proves of contenders and survivors over to candidates and spans.
part of overlaps

// How `settle` puts its answer together.
spec fn Table.is_made_from(
  self,
  settled: Settlement<K>,
  candidates: [Candidate<K>],
  contenders: [Contender],
  results: Results,
) -> Bool {
  Settlement { spans, fates, sources, .. } = settled
  contenders.size == candidates.size
    and fates.size == candidates.size
    and (every at, each in contenders {
      @stands_for(each, candidates[at])
        and results.fates.get(each) is some(plain)
        and is_named(fates[at], plain, @names)
    })
    and (every each, _ in results.fates { contenders.has(each) })
    and spans.size == results.survivors.size
    and spans.size == results.leads.size
    and spans.size == sources.size
    and every at, span in spans {
      @is_span_of(span, results.survivors[at])
        and are_sources_of(at, sources[at], fates)
        and are_strongest_first(sources[at], contenders)
    }
}

// The keys that the code sorts by give the order of precedence.
proof fn Table.keys_follow_precedence(self, candidates: [Candidate<K>], contenders: [Contender]) {
  require contenders.size == candidates.size
  require every at, each in contenders { @stands_for(each, candidates[at]) }
  claim every i, a in candidates {
    every j, b in candidates { @is_stronger(a, b) == contenders[i].beats(contenders[j]) }
  } by {
    // The keys hold the bits of each confidence, and not the float.
    precedence.scores_sort_as_confidences(b.confidence, a.confidence)
  }
}

proof fn Table.fates_account_for_candidates(
  self,
  settled: Settlement<K>,
  candidates: [Candidate<K>],
  contenders: [Contender],
  results: Results,
) {
  require @is_made_from(settled, candidates, contenders, results)

  spec extents = tournament.extents_of(results.survivors)

  require every each, fate in results.fates {
    tournament.accounts_for(each.region.extent, fate, extents)
  }

  claim every at, fate in settled.fates { accounts_for(candidates[at], fate, settled.spans) } by {
    if results.fates.get(contenders[at]) is some(plain) {
      unfold tournament.accounts_for(contenders[at].region.extent, plain, extents)
    }
  }
}

proof fn Table.slivers_are_cleared(
  self,
  settled: Settlement<K>,
  candidates: [Candidate<K>],
  contenders: [Contender],
  results: Results,
) {
  require @is_made_from(settled, candidates, contenders, results)

  spec extents = tournament.extents_of(results.survivors)

  require every each, fate in results.fates {
    trim.is_cleared(each.region.extent, @rulebook.least_length(each.region.kind), fate, extents)
  }

  claim every at, fate in settled.fates {
    @keeps_no_sliver(candidates[at], fate, settled.spans) and every loss in fate.losses {
      if loss.reason is :too_short { @is_sliver(candidates[at], loss, fate.losses) }
    }
  } by {
    if results.fates.get(contenders[at]) is some(plain) {
      @fate_is_cleared(candidates[at], contenders[at], fate, plain, settled.spans, extents)
    }
  }
}

proof fn Table.fate_is_cleared(
  self,
  candidate: Candidate<K>,
  contender: Contender,
  fate: Fate<K>,
  plain: Fate<Size>,
  spans: [Span<K>],
  extents: [Extent],
) {
  spec least_length = @rulebook.least_length(contender.region.kind)

  require @stands_for(contender, candidate), is_named(fate, plain, @names)
  require trim.is_cleared(contender.region.extent, least_length, plain, extents)
  require spans.size == extents.size
  require every at, span in spans {
    span.start == extents[at].start and span.end == extents[at].end
  }

  claim @keeps_no_sliver(candidate, fate, spans)
  claim every i, loss in fate.losses {
    if loss.reason is :too_short { @is_sliver(candidate, loss, fate.losses) }
  } by {
    prove is_named_loss(loss, plain.losses[i], @names)
  }

  prove every piece: Extent {
    if trim.is_kept(piece, plain, extents) { is_kept_whole(piece, fate, spans) }
  }
}

proof fn Table.spans_were_found(
  self,
  settled: Settlement<K>,
  candidates: [Candidate<K>],
  contenders: [Contender],
  results: Results,
) {
  require @is_made_from(settled, candidates, contenders, results)
  require every at, survivor in results.survivors {
    tournament.was_found(@rulebook, survivor.region.extent, at, results.fates)
  }

  claim every at, span in settled.spans { @was_found(span, at, candidates, settled.fates) } by {
    prove every last in span.start..span.end {
      every next in span.start..span.end {
        if tournament.is_bridged(@rulebook, last, next, at, results.fates) {
          @is_bridge(last, next, at, candidates, settled.fates)
        }
      }
    } by {
      @supplies_agree(settled, candidates, contenders, results, last, at)
      @supplies_agree(settled, candidates, contenders, results, next, at)
      unfold tournament.is_bridged(@rulebook, last, next, at, results.fates)
      unfold @is_bridge(last, next, at, candidates, settled.fates)
    }

    unfold tournament.was_found(@rulebook, results.survivors[at].region.extent, at, results.fates)
    unfold @was_found(span, at, candidates, settled.fates)
  }
}

proof fn Table.supplies_agree(
  self,
  settled: Settlement<K>,
  candidates: [Candidate<K>],
  contenders: [Contender],
  results: Results,
  position: Int,
  at: Size,
) {
  require @is_made_from(settled, candidates, contenders, results)
  claim is_supplied(position, at, candidates, settled.fates)
    == gaps.is_supplied(position, at, results.fates)
}

proof fn Table.gaps_are_listed(
  self,
  settled: Settlement<K>,
  candidates: [Candidate<K>],
  contenders: [Contender],
  results: Results,
) {
  require @is_made_from(settled, candidates, contenders, results)
  require every at, span in settled.spans {
    are_gaps_of(span.gaps, results.survivors[at].region.extent, at, results.fates)
  }

  claim every at, span in settled.spans { lists_its_gaps(span, at, candidates, settled.fates) } by {
    prove every position in span.start..span.end {
      is_supplied(position, at, candidates, settled.fates)
        == gaps.is_supplied(position, at, results.fates)
    }
  }
}

// A gap's first position is on a bridge, and the gap can't have either end of that.
proof fn Table.gaps_are_allowed(self, settled: Settlement<K>, candidates: [Candidate<K>]) {
  require every at, span in settled.spans {
    @was_found(span, at, candidates, settled.fates)
      and lists_its_gaps(span, at, candidates, settled.fates)
  }

  claim every at, span in settled.spans { @allows_gaps(span, at, candidates, settled.fates) } by {
    prove every gap in span.gaps {
      span.start < gap.start
        and gap.end < span.end
        and @sources_could_bridge(gap.end - gap.start, at, candidates, settled.fates)
    } by {
      prove span.start <= gap.start and gap.end <= span.end
    }
  }
}

proof fn Table.spans_are_led(
  self,
  settled: Settlement<K>,
  candidates: [Candidate<K>],
  contenders: [Contender],
  results: Results,
) {
  require @is_made_from(settled, candidates, contenders, results)
  require every at, survivor in results.survivors {
    tournament.is_led_by(survivor, at, results.leads[at], results.fates)
  }

  claim every at, sources in settled.sources {
    sources.size > 0 and contenders[sources[0]] == results.leads[at]
  }

  claim every at, span in settled.spans {
    @is_led_by_strongest(span, settled.sources[at], candidates, settled.fates)
  } by {
    sources = settled.sources[at]
    prove any source in sources { contenders[source] == results.leads[at] }
    prove contenders[sources[0]] == results.leads[at]
    precedence.score_gives_back(candidates[sources[0]].confidence)
    @keys_follow_precedence(candidates, contenders)
    unfold @is_led_by_strongest(span, sources, candidates, settled.fates)
  }
}

proof fn Table.losses_are_deserved(
  self,
  settled: Settlement<K>,
  candidates: [Candidate<K>],
  contenders: [Contender],
  results: Results,
) {
  require @is_made_from(settled, candidates, contenders, results)
  require every at, sources in settled.sources {
    sources.size > 0 and contenders[sources[0]] == results.leads[at]
  }

  require every each, fate in results.fates {
    every loss in fate.losses {
      tournament.is_deserved(@rulebook, each, loss, results.fates, results.leads)
    }
  }

  claim every at, fate in settled.fates {
    every i, loss in fate.losses {
      @is_deserved(candidates[at], loss, candidates, settled.sources)
    }
  } by {
    @keys_follow_precedence(candidates, contenders)
    if results.fates.get(contenders[at]) is some(plain) {
      first = plain.losses[i]
      prove is_named_loss(loss, first, @names)
      unfold tournament.is_deserved(@rulebook, contenders[at], first, results.fates, results.leads)
      prove every j, rival in candidates {
        if tournament.could_bridge(@rulebook, rival.start - loss.start, results.fates) {
          @could_bridge(rival.start - loss.start, candidates)
        }
      } by {
        @bridges_agree(candidates, contenders, results, rival.start, loss.start)
      }

      overlap_is_true(candidates[at], contenders[at].region.extent, loss, first, @names)
    }

    unfold @is_deserved(candidates[at], loss, candidates, settled.sources)
  }
}

proof fn Table.bridges_agree(
  self,
  candidates: [Candidate<K>],
  contenders: [Contender],
  results: Results,
  end: Int,
  start: Int,
) {
  require contenders.size == candidates.size,
    every each, _ in results.fates { contenders.has(each) }
  require every at, each in contenders { @stands_for(each, candidates[at]) }
  require tournament.could_bridge(@rulebook, end - start, results.fates)
  claim @could_bridge(end - start, candidates)
}

proof fn overlap_is_true<K>(
  loser: Candidate<K>,
  extent: Extent,
  loss: Loss<K>,
  first: Loss<Size>,
  names: [K],
) {
  require extent.start == loser.start, extent.end == loser.end
  require is_named_loss(loss, first, names), befell_part_of(first, extent)
  claim lay_as_told(loser, loss)
}

proof fn Table.merges_follow_rules(
  self,
  settled: Settlement<K>,
  candidates: [Candidate<K>],
  contenders: [Contender],
  results: Results,
) {
  require @is_made_from(settled, candidates, contenders, results)
  require every at, sources in settled.sources {
    sources.size > 0 and contenders[sources[0]] == results.leads[at]
  }

  require every each, fate in results.fates {
    every at in fate.spans {
      results.leads.get(at) == each
        or tournament.was_merged_by_rule(@rulebook, each, at, results.fates)
    }
  }

  claim every at, sources in settled.sources { @were_merged_by_rule(sources, candidates) } by {
    @keys_follow_precedence(candidates, contenders)
    prove every source in sources {
      if contenders[source] != results.leads[at] {
        any host in sources {
          contenders[host].beats(contenders[source])
            and @rulebook.lets_merge(contenders[source].region.kind, contenders[host].region.kind)
        }
      }
    } by {
      unfold tournament.was_merged_by_rule(@rulebook, contenders[source], at, results.fates)
    }

    unfold @were_merged_by_rule(sources, candidates)
  }
}

// This follows from the other claims of `settle`, and needs nothing from core/.
proof fn Table.lone_candidates_are_kept(self, settled: Settlement<K>, candidates: [Candidate<K>]) {
  require settled.fates.size == candidates.size, settled.sources.size == settled.spans.size
  require every at, fate in settled.fates {
    candidates[at].start < candidates[at].end
      and @is_fair(candidates[at], fate, settled.spans)
      and accounts_for(candidates[at], fate, settled.spans)
      and every loss in fate.losses {
        @is_deserved(candidates[at], loss, candidates, settled.sources)
          and if loss.reason is :too_short { @is_sliver(candidates[at], loss, fate.losses) }
      }
  }

  require every at, span in settled.spans {
    are_sources_of(at, settled.sources[at], settled.fates)
      and @was_found(span, at, candidates, settled.fates)
      and @is_led_by_strongest(span, settled.sources[at], candidates, settled.fates)
  }

  claim every at, candidate in candidates {
    if @is_alone(at, candidates) {
      is_kept_as_found(candidate, settled.fates[at], settled.spans)
    }
  } by {
    fate = settled.fates[at]

    // A loss would need a stronger candidate that overlaps this one, or is a bridge away.
    prove every loss in fate.losses { loss.reason is :too_short }

    // And a sliver would need a trim.
    prove every loss in fate.losses { false }

    home = fate.spans[0]
    span = settled.spans[home]
    @span_ends_with_candidate(span, home, at, candidates, settled.fates)

    lead = settled.sources[home][0]

    // Every source overlaps its span, so there's no other.
    prove lead == at by {
      unfold @is_led_by_strongest(span, settled.sources[home], candidates, settled.fates)
      unfold accounts_for(candidates[lead], settled.fates[lead], settled.spans)
    }
  }
}

// A span that went further would have a candidate that crosses the edge, or is a bridge away.
proof fn Table.span_ends_with_candidate(
  self,
  span: Span<K>,
  home: Int,
  at: Size,
  candidates: [Candidate<K>],
  fates: [Fate<K>],
) {
  require @is_alone(at, candidates), candidates[at].start < candidates[at].end
  require is_all_in(candidates[at], span), @was_found(span, home, candidates, fates)
  claim span.start == candidates[at].start and span.end == candidates[at].end

  Candidate { start, end, .. } = candidates[at]
  prove not @is_on_bridge(start - 1, span, home, candidates, fates)
}
