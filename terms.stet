// The terms that the claims in overlaps.stet are written in. None of this is compiled.
part of overlaps

// No kind is listed twice or has a negative least length, and each rule is about listed kinds, can
// be followed, and agrees with the other rules.
pub spec fn makes_sense<K: Key + Copy + Owned>(kinds: [Kind<K>], rules: [Rule<K>]) -> Bool {
  (every j, later in kinds {
    every earlier in kinds[..j] { earlier.name != later.name }
  })
    and (every kind in kinds { kind.least_length >= 0 })
    and (every rule in rules { can_be_followed(kinds, rule) })
    and every j, later in rules {
      every earlier in rules[..j] { not disagree(earlier, later) }
    }
}

spec fn can_be_followed<K: Key + Copy + Owned>(kinds: [Kind<K>], rule: Rule<K>) -> Bool {
  match rule {
    :crossing(_, _, :nest) => false
    :joining(_, _, gap) if gap < 0 => false
    :crossing(a, b, _) | :containing(a, b, _) | :joining(a, b, _) =>
      kinds.any(kind => kind.name == a) and kinds.any(kind => kind.name == b)
  }
}

spec fn disagree<K: Key + Copy + Owned>(first: Rule<K>, second: Rule<K>) -> Bool {
  match (first, second) {
    (:crossing(a, b, x), :crossing(c, d, y)) => x != y and (a == c and b == d or a == d and b == c)
    (:containing(a, b, x), :containing(c, d, y)) => x != y and a == c and b == d
    (:joining(a, b, x), :joining(c, d, y)) => x != y and (a == c and b == d or a == d and b == c)
    else => false
  }
}

pub spec fn Table.has_kind(self, kind: K) -> Bool { @numbers.has(kind) }

// Where the kind stood in the list that the table was made from.
pub spec fn Table.position_of(self, kind: K) -> Size? { @numbers.get(kind) }

pub spec fn Table.priority_of(self, kind: K) -> Int? {
  @rulebook.kinds.get(try @numbers.get(kind))?.priority
}

pub spec fn Table.least_length(self, kind: K) -> Int? {
  @rulebook.kinds.get(try @numbers.get(kind))?.least_length
}

pub spec fn Table.crossing_rule(self, a: K, b: K) -> Action? {
  @rulebook.crossing_rule(try @numbers.get(a), try @numbers.get(b))
}

pub spec fn Table.containing_rule(self, outer: K, inner: K) -> Action? {
  @rulebook.containing_rule(try @numbers.get(outer), try @numbers.get(inner))
}

// The gap of the rule for joining two kinds, if they have one.
pub spec fn Table.greatest_gap(self, a: K, b: K) -> Int? {
  @rulebook.greatest_gap(try @numbers.get(a), try @numbers.get(b))
}

// Whether the table has the rule :containing(outer, inner, :nest).
pub spec fn Table.lets_nest(self, outer: K, inner: K) -> Bool {
  @numbers.get(outer) is some(a) and @numbers.get(inner) is some(b) and @rulebook.lets_nest(a, b)
}

pub spec fn Table.is_indivisible(self, kind: K) -> Bool {
  @numbers.get(kind) is some(number) and @rulebook.is_indivisible(number)
}

pub spec fn Table.all_get_along(self, spans: [Span<K>]) -> Bool {
  every i, a in spans {
    every j, b in spans {
      i == j or a.end <= b.start or b.end <= a.start or @can_hold(a, b) or @can_hold(b, a)
    }
  }
}

// Each span ends before each later one starts, or else holds it, as the table allows.
pub spec fn Table.is_in_reading_order(self, spans: [Span<K>]) -> Bool {
  every j, later in spans {
    every earlier in spans[..j] { earlier.end <= later.start or @can_hold(earlier, later) }
  }
}

pub spec fn is_forest<K>(spans: [Span<K>], roots: [Size]) -> Bool {
  are_children_of(none, roots, spans) and every at, span in spans {
    span.start < span.end
      and has_right_parent(spans, at)
      and are_children_of(at, span.children, spans)
  }
}

// Whether a list has just the spans with this parent, once each and in order.
spec fn are_children_of<K>(parent: Int?, children: [Size], spans: [Span<K>]) -> Bool {
  children.strictly_sorted((a, b) => a < b)
    and (every child in children { child < spans.size and spans[child].parent == parent })
    and every at, span in spans {
      if span.parent == parent { children.has(at) }
    }
}

// A span's parent is the last earlier span that covers it. Any spans between the two are over by
// the time that it starts.
spec fn has_right_parent<K>(spans: [Span<K>], at: Int) -> Bool {
  require 0 <= at < spans.size

  span = spans[at]
  if span.parent is some(above) {
    above < at
      and spans[above].start <= span.start
      and span.end <= spans[above].end
      and every i in above + 1..at { spans[i].end <= span.start }
  } else {
    every i in 0..at { spans[i].end <= span.start }
  }
}

pub spec fn Table.accepts(self, candidate: Candidate<K>) -> Bool {
  @has_kind(candidate.kind)
    and candidate.start < candidate.end
    and not candidate.confidence.is_nan()
}

pub spec fn Table.is_fair(self, candidate: Candidate<K>, fate: Fate<K>, spans: [Span<K>]) -> Bool {
  match fate.outcome {
    :kept | :merged => fate.losses.is_empty()
      and fate.spans is [at]
      and at < spans.size
      and is_all_in(candidate, spans[at])
    :trimmed => fate.spans.size > 0 and fate.losses.size > 0 and not @is_indivisible(candidate.kind)
    :dropped => fate.spans.is_empty() and fate.losses.size > 0
  }
}

// A fate names only spans that overlap its candidate, in reading order. Each position of the
// candidate is lost just once, or else is in one of those spans.
pub spec fn accounts_for<K>(candidate: Candidate<K>, fate: Fate<K>, spans: [Span<K>]) -> Bool {
  opaque

  fate.is_in_order()
    and (every at in fate.spans {
      at < spans.size and spans[at].start < candidate.end and candidate.start < spans[at].end
    })
    and (every loss in fate.losses {
      candidate.start <= loss.start < loss.end <= candidate.end and names_its_winner(loss, spans)
    })
    and every position in candidate.start..candidate.end {
      times_lost(fate.losses, position) == 1
        or times_lost(fate.losses, position) == 0
          and any at in fate.spans { spans[at].start <= position < spans[at].end }
    }
}

// The winner overlapped what was lost, and covered it if it trimmed it, but only touched a sliver.
// All of it is in its span.
spec fn names_its_winner<K>(loss: Loss<K>, spans: [Span<K>]) -> Bool {
  winner = loss.winner
  lives_on(winner, spans)
    and (if loss.reason is :too_short {
      winner.end == loss.start or loss.end == winner.start
    } else {
      winner.start < loss.end and loss.start < winner.end
    })
    and (if loss.reason is :trim_rule { winner.start <= loss.start and loss.end <= winner.end })
    and if loss.reason is :merge_blocked_by(blocker) { lives_on(blocker, spans) }
}

spec fn lives_on<K>(rival: Rival<K>, spans: [Span<K>]) -> Bool {
  spans.get(rival.span) is some(span) and span.start <= rival.start < rival.end <= span.end
}

// If a candidate lost anything, each position that it kept is in a piece that's long enough.
pub spec fn Table.keeps_no_sliver(
  self,
  candidate: Candidate<K>,
  fate: Fate<K>,
  spans: [Span<K>],
) -> Bool {
  opaque

  fate.losses.is_empty() or every position in candidate.start..candidate.end {
    times_lost(fate.losses, position) > 0 or any piece: Extent {
      candidate.start <= piece.start <= position < piece.end <= candidate.end
        and (@least_length(candidate.kind) is some(least) and piece.end - piece.start >= least)
        and is_kept_whole(piece, fate, spans)
    }
  }
}

// None of the piece was lost, and all of it is in one of the fate's spans.
spec fn is_kept_whole<K>(piece: Extent, fate: Fate<K>, spans: [Span<K>]) -> Bool {
  (every position in piece.start..piece.end { times_lost(fate.losses, position) == 0 })
    and any at in fate.spans {
      at < spans.size and spans[at].start <= piece.start and piece.end <= spans[at].end
    }
}

// A sliver is shorter than its kind's least length. Each of its ends is an end of its candidate, or
// is where a trim cut that. It has the winner and overlap of a trim's loss that's next to it.
pub spec fn Table.is_sliver(
  self,
  candidate: Candidate<K>,
  loss: Loss<K>,
  losses: [Loss<K>],
) -> Bool {
  opaque

  (@least_length(candidate.kind) is some(least) and loss.end - loss.start < least)
    and (loss.start == candidate.start
      or any trim in losses { trim.reason is :trim_rule and trim.end == loss.start })
    and (loss.end == candidate.end
      or any trim in losses { trim.reason is :trim_rule and trim.start == loss.end })
    and any trim in losses {
      trim.reason is :trim_rule
        and (trim.end == loss.start or loss.end == trim.start)
        and identical(trim.winner, loss.winner)
        and trim.overlap == loss.overlap
    }
}

// Whether a list has just the candidates whose fates name this span, once each.
pub spec fn are_sources_of<K>(span: Int, sources: [Size], fates: [Fate<K>]) -> Bool {
  (every source in sources { source < fates.size and fates[source].spans.has(span) })
    and (every at, fate in fates {
      if fate.spans.has(span) { sources.has(at) }
    })
    and every j, later in sources {
      every earlier in sources[..j] { earlier != later }
    }
}

// Each position of the span comes from a candidate that's in the span, and that didn't lose that
// position. It also has the span's next position, so touching alone never joins candidates. The
// only exception is from one end of a bridge to the other.
pub spec fn Table.was_found(
  self,
  span: Span<K>,
  at: Int,
  candidates: [Candidate<K>],
  fates: [Fate<K>],
) -> Bool {
  opaque

  every position in span.start..span.end {
    is_carried(position, span, at, candidates, fates)
      or @is_on_bridge(position, span, at, candidates, fates)
  }
}

spec fn Table.is_on_bridge(
  self,
  position: Int,
  span: Span<K>,
  at: Int,
  candidates: [Candidate<K>],
  fates: [Fate<K>],
) -> Bool {
  any last in span.start..=position {
    any next in position + 1..span.end { @is_bridge(last, next, at, candidates, fates) }
  }
}

// Whether a span's sources supplied two positions, and have a rule to join across what's between.
spec fn Table.is_bridge(
  self,
  last: Int,
  next: Int,
  at: Int,
  candidates: [Candidate<K>],
  fates: [Fate<K>],
) -> Bool {
  opaque

  is_supplied(last, at, candidates, fates)
    and is_supplied(next, at, candidates, fates)
    and @sources_could_bridge(next - last - 1, at, candidates, fates)
}

// Whether one of a span's sources found a position, and didn't lose it.
spec fn is_supplied<K>(
  position: Int,
  at: Int,
  candidates: [Candidate<K>],
  fates: [Fate<K>],
) -> Bool {
  any i, candidate in candidates {
    fates.get(i) is some(fate)
      and fate.spans.has(at)
      and candidate.start <= position < candidate.end
      and times_lost(fate.losses, position) == 0
  }
}

// Whether a join rule between the kinds of a span's sources allows a gap of this length.
spec fn Table.sources_could_bridge(
  self,
  length: Int,
  at: Int,
  candidates: [Candidate<K>],
  fates: [Fate<K>],
) -> Bool {
  any i, a in candidates {
    any j, b in candidates {
      fates.get(i) is some(first)
        and fates.get(j) is some(second)
        and first.spans.has(at)
        and second.spans.has(at)
        and @lets_bridge(a.kind, b.kind, length)
    }
  }
}

// Whether a join rule between the kinds of any of the candidates does.
spec fn Table.could_bridge(self, length: Int, candidates: [Candidate<K>]) -> Bool {
  opaque

  any a in candidates {
    any b in candidates { @lets_bridge(a.kind, b.kind, length) }
  }
}

spec fn Table.lets_bridge(self, a: K, b: K, length: Int) -> Bool {
  @greatest_gap(a, b) is some(gap) and length <= gap
}

// The gaps are in order and don't touch, and have just the positions that no source supplied.
pub spec fn lists_its_gaps<K>(
  span: Span<K>,
  at: Int,
  candidates: [Candidate<K>],
  fates: [Fate<K>],
) -> Bool {
  opaque

  (every j, gap in span.gaps {
    span.start <= gap.start
      and gap.end <= span.end
      and every earlier in span.gaps[..j] { earlier.end < gap.start }
  })
    and every position in span.start..span.end {
      is_supplied(position, at, candidates, fates)
        != any gap in span.gaps { gap.start <= position < gap.end }
    }
}

pub spec fn Table.allows_gaps(
  self,
  span: Span<K>,
  at: Int,
  candidates: [Candidate<K>],
  fates: [Fate<K>],
) -> Bool {
  opaque

  every gap in span.gaps {
    span.start < gap.start
      and gap.end < span.end
      and @sources_could_bridge(gap.end - gap.start, at, candidates, fates)
  }
}

spec fn is_carried<K>(
  position: Int,
  span: Span<K>,
  at: Int,
  candidates: [Candidate<K>],
  fates: [Fate<K>],
) -> Bool {
  any i, candidate in candidates {
    fates.get(i) is some(fate)
      and fate.spans.has(at)
      and candidate.start <= position
      and min(position + 2, span.end) <= candidate.end
      and times_lost(fate.losses, position) == 0
  }
}

// The order of precedence.
pub spec fn Table.is_stronger(self, a: Candidate<K>, b: Candidate<K>) -> Bool {
  opaque

  first = @priority_of(a.kind) else return false
  second = @priority_of(b.kind) else return false
  if first != second { return first > second }
  if a.confidence != b.confidence { return a.confidence > b.confidence }
  if a.end - a.start != b.end - b.start { return a.end - a.start > b.end - b.start }
  if a.start != b.start { return a.start < b.start }
  @position_of(a.kind) is some(i) and @position_of(b.kind) is some(j) and i < j
}

pub spec fn Table.is_led_by_strongest(
  self,
  span: Span<K>,
  sources: [Size],
  candidates: [Candidate<K>],
  fates: [Fate<K>],
) -> Bool {
  opaque

  if sources.any(source => source >= min(candidates.size, fates.size)) { return false }
  if sources.is_empty() { return false }
  lead = candidates[sources[0]]
  span.kind == lead.kind and span.confidence == lead.confidence and every j, source in sources {
    (every earlier in sources[..j] { not @is_stronger(candidates[source], candidates[earlier]) })
      and fates[source].outcome
        != if @is_stronger(lead, candidates[source]) { :kept } else { :merged }
  }
}

// Each source that's weaker than the first has a rule to merge or join with a stronger source.
pub spec fn Table.were_merged_by_rule(self, sources: [Size], candidates: [Candidate<K>]) -> Bool {
  opaque

  (every source in sources { source < candidates.size }) and every source in sources {
    candidate = candidates[source]
    if @is_stronger(candidates[sources[0]], candidate) {
      any host in sources {
        @is_stronger(candidates[host], candidate)
          and @lets_merge(candidate.kind, candidates[host].kind)
      }
    }
  }
}

spec fn Table.lets_merge(self, a: K, b: K) -> Bool {
  @crossing_rule(a, b) == :merge
    or @containing_rule(a, b) == :merge
    or @containing_rule(b, a) == :merge
    or @greatest_gap(a, b) is not none
}

// Whether the loser had to take this loss.
pub spec fn Table.is_deserved(
  self,
  loser: Candidate<K>,
  loss: Loss<K>,
  candidates: [Candidate<K>],
  sources: [List<Size>],
) -> Bool {
  opaque

  // The winner takes after a stronger candidate.
  (lead_of(loss.winner.span, candidates, sources) is some(lead) and @is_stronger(lead, loser))
    // It had the kind of one of the stronger candidates that are in it.
    and (any at, rival in candidates {
      sources[loss.winner.span].has(at)
        and @is_stronger(rival, loser)
        and rival.kind == loss.winner.kind
    })
    // The two lay as the loss says, and the reason is what the table says about that.
    and lay_as_told(loser, loss)
    and @gives_reason(loser.kind, loss)
    // A stronger candidate has some of what was lost, so it isn't just a merge that reached it.
    // Or else the loss is in a gap that a join rule can bridge, with a stronger one at its end.
    // For a sliver, that's true of the trim's loss next to it.
    and (loss.reason is :too_short or any rival in candidates {
      @is_stronger(rival, loser)
        and loss.start < rival.end
        and (rival.start < loss.end or @could_bridge(rival.start - loss.start, candidates))
    })
    // No weaker span gets in the way of a merge.
    and if loss.reason is :merge_blocked_by(rival) {
      lead_of(rival.span, candidates, sources) is some(blocker) and not @is_stronger(loser, blocker)
    }
}

// The overlap is that of the piece that was judged. Only a trim or its sliver is less than all of
// it.
spec fn lay_as_told<K>(loser: Candidate<K>, loss: Loss<K>) -> Bool {
  opaque

  any start in loser.start..=loss.start {
    any end in loss.end..=loser.end { fits_piece(loss, start, end) }
  }
}

spec fn fits_piece<K>(loss: Loss<K>, start: Int, end: Int) -> Bool {
  (loss.reason is :trim_rule | :too_short or start == loss.start and end == loss.end)
    and loss.overlap == how_it_lies(start, end, loss.winner)
}

spec fn how_it_lies<K>(start: Int, end: Int, rival: Rival<K>) -> Overlap {
  if start == rival.start and end == rival.end { return :same }
  if rival.start <= start and end <= rival.end { return :inside }
  if start <= rival.start and rival.end <= end { :around } else { :crosses }
}

spec fn lead_of<K>(span: Size, candidates: [Candidate<K>], sources: [List<Size>]) -> Candidate<K>? {
  members = sources.get(span) else return none
  first = members.first() else return none
  candidates.get(first)
}

spec fn Table.gives_reason(self, loser: K, loss: Loss<K>) -> Bool {
  winner = loss.winner.kind
  overlap = loss.overlap
  match loss.reason {
    :no_rule => every action: Action { not @says(action, loser, overlap, winner) }
    :drop_rule => @says(:drop, loser, overlap, winner)
    :trim_rule | :too_short => @says(:trim, loser, overlap, winner) and not @is_indivisible(loser)
    :indivisible => @says(:trim, loser, overlap, winner) and @is_indivisible(loser)
    // The kinds are the same, or the only rule between them is for one to hold the other.
    :cannot_nest => overlap == :same
      and (every action: Action { @says(action, loser, overlap, winner) == (action == :nest) })
      and (loser == winner or @lets_nest(loser, winner) != @lets_nest(winner, loser))
    :merge_blocked_by(_) => @says(:merge, loser, overlap, winner)
  }
}

// Whether there's a rule with this action for a span of kind a that lies so against one of kind b.
// A rule for joining counts as one to merge, wherever there's no other.
spec fn Table.says(self, action: Action, a: K, overlap: Overlap, b: K) -> Bool {
  fallback: Action? = if @greatest_gap(a, b) is none { none } else { :merge }
  crosses = @crossing_rule(a, b) else fallback
  around = @containing_rule(a, b) else fallback
  inside = @containing_rule(b, a) else fallback
  match overlap {
    :crosses => crosses == action
    :around => around == action
    :inside => inside == action
    :same => around == action or inside == action
  }
}

// Whether a candidate overlaps no other, and is further from each than any join could bridge.
pub spec fn Table.is_alone(self, at: Int, candidates: [Candidate<K>]) -> Bool {
  candidates.get(at) is some(candidate) and every i, other in candidates {
    distance = max(candidate.start - other.end, other.start - candidate.end)
    i == at or distance >= 0 and not @could_bridge(distance, candidates)
  }
}

pub spec fn is_kept_as_found<K: Equal>(
  candidate: Candidate<K>,
  fate: Fate<K>,
  spans: [Span<K>],
) -> Bool {
  fate.outcome == :kept
    and fate.spans is [at]
    and spans.get(at) is some(span)
    and span.start == candidate.start
    and span.end == candidate.end
    and span.kind == candidate.kind
    and span.confidence == candidate.confidence
}

spec fn is_all_in<K>(candidate: Candidate<K>, span: Span<K>) -> Bool {
  span.start <= candidate.start and candidate.end <= span.end
}

spec fn Table.stands_for(self, contender: Contender, candidate: Candidate<K>) -> Bool {
  Region { extent, kind } = contender.region
  extent.start == candidate.start
    and extent.end == candidate.end
    and @numbers.get(candidate.kind) == kind
    and @rulebook.kinds.get(kind)?.priority == contender.priority
    and Score.of(candidate.confidence) == contender.score
}

spec fn Table.can_hold(self, outer: Span<K>, inner: Span<K>) -> Bool {
  outer.start <= inner.start and inner.end <= outer.end and @lets_nest(outer.kind, inner.kind)
}

spec fn Table.is_span_of(self, span: Span<K>, survivor: Survivor) -> Bool {
  region = survivor.region
  span.start == region.extent.start
    and span.end == region.extent.end
    and @numbers.get(span.kind) == region.kind
    and identical(span.confidence, survivor.score.confidence())
}

spec fn are_strongest_first(sources: [Size], contenders: [Contender]) -> Bool {
  (every source in sources { source < contenders.size }) and every j, later in sources {
    every earlier in sources[..j] { not contenders[later].beats(contenders[earlier]) }
  }
}
