// Settles competing labeled spans over one sequence, by a table that says which kinds win, nest,
// merge, join or get trimmed.

pub module

part terms, proofs/settling

import ./core/board { Survivor }
import ./core/contest
import ./core/extent { Extent }
import ./core/fate { befell_part_of, is_named, is_named_loss, times_lost }
import ./core/forest
import ./core/gaps { are_gaps_of }
import ./core/precedence { Contender, Score }
import ./core/rulebook { CrossingAction, Region, Rulebook, Traits }
import ./core/tournament { Results }
import ./core/trim

// What becomes of the weaker of two spans that overlap: :drop, :trim, :merge or :nest.
pub type Action = rulebook.Action

// How a loser lay against its winner: :crosses, :inside, :around or :same.
pub type Overlap = extent.Overlap

pub type Fate<K> = fate.Fate<K>
pub type Outcome = fate.Outcome
pub type Loss<K> = fate.Loss<K>
pub type Reason<K> = fate.Reason<K>
pub type Rival<K> = fate.Rival<K>

// A kind of span. Its name may be a case of your own variant, a Text, or any other key.
pub data Kind<K> {
  name: K,
  priority: Int = 0,             // A higher priority wins, whatever the confidences are.
  is_indivisible: Bool = false,  // Such a span is dropped where a rule would trim it.
  least_length: Int = 0,         // A piece that a trim leaves is lost if it's shorter than this.
}

// An action is done to the weaker of two spans, whichever of the two kinds it has. A rule for
// joining also merges its kinds, in each way of overlapping that has no rule of its own.
pub type Rule<K> =
  | crossing(K, K, Action)    // They overlap, and neither contains the other.
  | containing(K, K, Action)  // One of the first kind contains one of the second.
  | joining(K, K, Int)        // They become one span if the gap between them is at most this.

// Each case holds a position in the list of kinds or of rules.
pub type TableError =
  | repeated_kind(Size)
  | unknown_kind(Size)
  | conflicting_rule(Size)
  | crossing_nests(Size)
  | negative_gap(Size)
  | negative_least_length(Size)

TableError is Shown {
  fn text(self) -> Text {
    match self {
      :repeated_kind(at) => "kind {at} has the same name as an earlier one"
      :unknown_kind(at) => "rule {at} names a kind that isn't in the table"
      :conflicting_rule(at) => "rule {at} contradicts an earlier rule"
      :crossing_nests(at) => "rule {at} asks for spans that cross to nest"
      :negative_gap(at) => "rule {at} has a negative gap"
      :negative_least_length(at) => "kind {at} has a negative least length"
    }
  }
}

// The kinds and the rules between them. Build it once, and settle any number of sequences by it.
pub type Table<K: Key + Copy + Owned> {
  names: List<K>,
  numbers: Map<K, Size>,
  internal readonly rulebook: Rulebook,
}
  claim every at, name in @names { @numbers.get(name) == at }
  claim every name, at in @numbers { @names.get(at) == name }

// Where there's no rule for an overlap, the two spans merge if their kinds have a join rule.
// Otherwise the weaker is dropped.
pub fn Table.new(kinds: [Kind<K>], rules: [Rule<K>]) -> Table<K> fails TableError {
  claim succeeds == makes_sense(kinds, rules)

  // The table has just the kinds that it was given, each as it was given.
  claim if succeeds {
    every name: K {
      result.has_kind(name) == kinds.any(kind => kind.name == name)
    }
  }

  claim if succeeds {
    every at, kind in kinds {
      result.position_of(kind.name) == at
        and result.priority_of(kind.name) == kind.priority
        and result.is_indivisible(kind.name) == kind.is_indivisible
        and result.least_length(kind.name) == kind.least_length
    }
  }

  // It has just the rules that it was given, and one for crossing goes both ways.
  claim if succeeds {
    every a: K {
      every b: K {
        every action: Action {
          (result.crossing_rule(a, b) == action)
            == (rules.has(:crossing(a, b, action)) or rules.has(:crossing(b, a, action)))
        }
      }
    }
  }

  claim if succeeds {
    every outer: K {
      every inner: K {
        every action: Action {
          (result.containing_rule(outer, inner) == action)
            == rules.has(:containing(outer, inner, action))
        }
      }
    }
  }

  claim if succeeds {
    every outer: K {
      every inner: K {
        result.lets_nest(outer, inner) == rules.has(:containing(outer, inner, :nest))
      }
    }
  }

  claim if succeeds {
    every a: K {
      every b: K {
        every gap: Int {
          (result.greatest_gap(a, b) == gap)
            == (rules.has(:joining(a, b, gap)) or rules.has(:joining(b, a, gap)))
        }
      }
    }
  }

  var numbers = Map<K, Size>()
  for at, kind in kinds {
    invariant every i in 0..at { numbers.get(kinds[i].name) == i }
    invariant every name, i in numbers { i < at and kinds[i].name == name }
    invariant every earlier in kinds[..at] { earlier.least_length >= 0 }

    if numbers.put(kind.name, at) is not none { fail :repeated_kind(at) }
    if kind.least_length < 0 { fail :negative_least_length(at) }
  }

  var crossing = Map<(Size, Size), CrossingAction>(), containing = Map<(Size, Size), Action>()
  var joining = Map<(Size, Size), Int>()
  for at, rule in rules {
    invariant every earlier in rules[..at] {
      if earlier is :containing(outer, inner, wanted) {
        numbers.get(outer) is some(i)
          and numbers.get(inner) is some(j)
          and containing.get((i, j)) == wanted
      }
    }

    invariant every key, wanted in containing {
      key.0 < kinds.size
        and key.1 < kinds.size
        and rules[..at].has(:containing(kinds[key.0].name, kinds[key.1].name, wanted))
    }

    invariant every earlier in rules[..at] {
      if earlier is :crossing(first, second, wanted) {
        numbers.get(first) is some(i)
          and numbers.get(second) is some(j)
          and crossing.get((min(i, j), max(i, j))) == wanted
      }
    }

    invariant every key, wanted in crossing {
      key.0 <= key.1 < kinds.size
        and (rules[..at].has(:crossing(kinds[key.0].name, kinds[key.1].name, wanted))
          or rules[..at].has(:crossing(kinds[key.1].name, kinds[key.0].name, wanted)))
    }

    invariant every earlier in rules[..at] {
      if earlier is :joining(first, second, gap) {
        gap >= 0
          and numbers.get(first) is some(i)
          and numbers.get(second) is some(j)
          and joining.get((min(i, j), max(i, j))) == gap
      }
    }

    invariant every key, gap in joining {
      key.0 <= key.1 < kinds.size
        and (rules[..at].has(:joining(kinds[key.0].name, kinds[key.1].name, gap))
          or rules[..at].has(:joining(kinds[key.1].name, kinds[key.0].name, gap)))
    }

    (first, second) = match rule {
      :crossing(first, second, _) | :containing(first, second, _) | :joining(first, second, _) =>
        (first, second)
    }

    a = numbers.get(first) else fail :unknown_kind(at)
    b = numbers.get(second) else fail :unknown_kind(at)
    pair = (min(a, b), max(a, b))
    is_conflict = match rule {
      :crossing(_, _, :nest) => fail :crossing_nests(at)
      :crossing(_, _, action) => crossing.put(pair, action) is some(earlier) and earlier != action
      :containing(_, _, action) =>
        containing.put((a, b), action) is some(earlier) and earlier != action
      :joining(_, _, gap) if gap < 0 => fail :negative_gap(at)
      :joining(_, _, gap) => joining.put(pair, gap) is some(earlier) and earlier != gap
    }

    if is_conflict { fail :conflicting_rule(at) }
  }

  traits = kinds.map(kind => Traits {
    priority: kind.priority,
    is_indivisible: kind.is_indivisible,
    least_length: kind.least_length,
  })

  Table {
    names: kinds.map(kind => kind.name),
    numbers,
    rulebook: Rulebook(traits, crossing, containing, joining),
  }
}

// What a detector found, from start up to, but not including, end. The positions may be in any
// unit, and the confidence on any scale where more is better.
pub data Candidate<K> { start: Int, end: Int, kind: K, confidence: F64 = 1.0 }

// Each case holds a position in the list of candidates.
pub type CandidateError = unknown_kind(Size) | empty_span(Size) | confidence_is_nan(Size)

CandidateError is Shown {
  fn text(self) -> Text {
    match self {
      :unknown_kind(at) => "candidate {at} has a kind that isn't in the table"
      :empty_span(at) => "candidate {at} doesn't end after it starts"
      :confidence_is_nan(at) => "candidate {at} has a confidence that isn't a number"
    }
  }
}

// A stretch of a span, from start up to end, that a join covered and none of its sources supplied.
pub type Gap = Extent

// A span that survived. Its parent and children are positions in the settlement's spans.
pub data Span<K> {
  start: Int,
  end: Int,
  kind: K,
  confidence: F64,
  parent: Size?,
  children: List<Size>,
  gaps: List<Gap> = [],  // In order, and each as far as it runs.
}

pub data Settlement<K> {
  spans: List<Span<K>>,       // In reading order, so a span comes just before those that it holds.
  roots: List<Size>,          // The spans that have no parent.
  fates: List<Fate<K>>,       // One for each candidate, in the order that they were supplied.
  sources: List<List<Size>>,  // For each span, the candidates that are in it, strongest first.
}

// Settles the candidates from the strongest to the weakest. One is stronger than another if its
// kind has a higher priority, or else if it has a higher confidence, is longer, starts earlier, or
// has a kind that's listed earlier. Candidates that are equal in every way share one fate.
pub fn Table.settle(self, candidates: [Candidate<K>]) -> Settlement<K> fails CandidateError {
  claim terminates
  claim succeeds == every candidate in candidates { @accepts(candidate) }

  // Any two spans are separate, or one is inside the other and the table lets it nest there.
  claim if succeeds { @all_get_along(result.spans) }

  // The spans are in reading order, none is empty, and their links agree with their extents.
  claim if succeeds {
    @is_in_reading_order(result.spans) and is_forest(result.spans, result.roots)
  }

  // Every candidate has a fate. One that's kept or merged is all there, in the span that its fate
  // names. Any other has a reason, and an indivisible one is never trimmed.
  claim if succeeds { result.fates.size == candidates.size }
  claim if succeeds {
    every at, fate in result.fates { @is_fair(candidates[at], fate, result.spans) }
  }

  // Whatever part of a candidate didn't survive was lost to a span that did, and that overlaps it,
  // or touches it if it's a sliver.
  claim if succeeds {
    every at, fate in result.fates { accounts_for(candidates[at], fate, result.spans) }
  }

  // No piece that survives a trim is shorter than its kind's least length.
  claim if succeeds {
    every at, fate in result.fates { @keeps_no_sliver(candidates[at], fate, result.spans) }
  }

  // Only a sliver is ever lost as too short.
  claim if succeeds {
    every at, fate in result.fates {
      every loss in fate.losses {
        if loss.reason is :too_short { @is_sliver(candidates[at], loss, fate.losses) }
      }
    }
  }

  // Each span's sources are just the candidates whose fates name it, and it covers nothing but what
  // they found and didn't lose, and what a join rule for two of them lets it bridge.
  claim if succeeds { result.sources.size == result.spans.size }
  claim if succeeds {
    every at, sources in result.sources { are_sources_of(at, sources, result.fates) }
  }

  claim if succeeds {
    every at, span in result.spans { @was_found(span, at, candidates, result.fates) }
  }

  // A span's gaps are just the stretches that none of its sources supplied. None is at either end
  // of it, or is longer than a join rule between its sources' kinds allows.
  claim if succeeds {
    every at, span in result.spans { lists_its_gaps(span, at, candidates, result.fates) }
  }

  claim if succeeds {
    every at, span in result.spans { @allows_gaps(span, at, candidates, result.fates) }
  }

  // A span has the kind and confidence of its first source, which is the strongest. That one is
  // kept, and the weaker ones are merged, unless they lost something.
  claim if succeeds {
    every at, span in result.spans {
      @is_led_by_strongest(span, result.sources[at], candidates, result.fates)
    }
  }

  // Candidates share a span only if the table says to merge or join them.
  claim if succeeds {
    every sources in result.sources { @were_merged_by_rule(sources, candidates) }
  }

  // Nothing is lost but to a stronger span, for a reason that the table gives.
  claim if succeeds {
    every at, fate in result.fates {
      every loss in fate.losses {
        @is_deserved(candidates[at], loss, candidates, result.sources)
      }
    }
  }

  // A candidate that overlaps no other, and is beyond the gap of every join rule, is kept just as
  // it was found.
  claim if succeeds {
    every at, candidate in candidates {
      if @is_alone(at, candidates) { is_kept_as_found(candidate, result.fates[at], result.spans) }
    }
  }

  contenders = @contenders_of(candidates)
  results = tournament.run(@rulebook, precedence.ranked(contenders))
  (spans, roots) = @forest_of(results.survivors, results.gaps)
  fates = contenders.map(contender => fate.named(results.fates[contender], @names))
  sources = sources_of(spans.size, contenders, fates)
  settled = Settlement { spans, roots, fates, sources }
  proof {
    @fates_account_for_candidates(settled, candidates, contenders, results)
    @slivers_are_cleared(settled, candidates, contenders, results)
    @spans_were_found(settled, candidates, contenders, results)
    @gaps_are_listed(settled, candidates, contenders, results)
    @gaps_are_allowed(settled, candidates)
    @spans_are_led(settled, candidates, contenders, results)
    @losses_are_deserved(settled, candidates, contenders, results)
    @merges_follow_rules(settled, candidates, contenders, results)
    @lone_candidates_are_kept(settled, candidates)
  }

  settled
}

internal fn Table.contenders_of(self, candidates: [Candidate<K>]) -> List<Contender>
    fails CandidateError {
  claim succeeds == every candidate in candidates { @accepts(candidate) }
  claim if succeeds {
    result.size == candidates.size
      and every at, each in result { @stands_for(each, candidates[at]) }
  }

  var contenders = List<Contender>()
  for at, candidate in candidates {
    kind = @numbers.get(candidate.kind) else fail :unknown_kind(at)
    if candidate.start >= candidate.end { fail :empty_span(at) }
    score = Score.of(candidate.confidence) else fail :confidence_is_nan(at)
    region = Region { extent: Extent { start: candidate.start, end: candidate.end }, kind }
    contenders.push(Contender { region, priority: @rulebook.kinds[kind].priority, score })
  }

  contenders
}

// Returns the spans and the roots.
fn Table.forest_of(self, survivors: [Survivor], gaps: [List<Gap>]) -> (List<Span<K>>, List<Size>) {
  proved require board.is_in_reading_order(@rulebook, survivors) and gaps.size == survivors.size
  claim result.0.size == survivors.size and is_forest(result.0, result.1)
  claim every at, span in result.0 { @is_span_of(span, survivors[at]) and span.gaps == gaps[at] }

  parents = forest.parents_of(survivors.map(survivor => survivor.region.extent))
  var spans = List<Span<K>>(), roots = List<Size>()
  for at, survivor in survivors {
    invariant spans.size == at
    invariant every i, span in spans {
      @is_span_of(span, survivors[i]) and span.parent == parents[i] and span.gaps == gaps[i]
    }

    invariant are_children_of(none, roots, spans)
    invariant every i, span in spans { are_children_of(i, span.children, spans) }

    Region { extent: Extent { start, end }, kind } = survivor.region
    confidence = survivor.score.confidence()
    spans.push(Span {
      start,
      end,
      kind: @names[kind],
      confidence,
      parent: parents[at],
      children: [],
      gaps: gaps[at],
    })

    if parents[at] is some(parent) { spans[parent].children.push(at) } else { roots.push(at) }
  }

  (spans, roots)
}

fn sources_of<K>(span_count: Size, contenders: [Contender], fates: [Fate<K>]) -> List<List<Size>> {
  proved require every each in fates { each.is_in_order() }
  proved require contenders.size == fates.size
  claim result.size == span_count
  claim every at, sources in result { are_sources_of(at, sources, fates) }
  claim every sources in result { are_strongest_first(sources, contenders) }

  var sources = List.filled(span_count, List<Size>())
  for at, each in fates {
    invariant sources.size == span_count
    invariant every span, members in sources { are_sources_of(span, members, fates[..at]) }

    spec before = sources
    for done, span in each.spans {
      invariant every i, members in sources {
        members == if each.spans[..done].has(i) { before[i] + [at] } else { before[i] }
      }

      sources[span].push(at)
    }
  }

  for edit members in sources { members.sort_by(at => contenders[at].key()) }

  sources
}

// Says in a sentence what became of the candidate at this position in the input.
pub fn Settlement.explain<K: Shown + Equal>(self, candidate: Size) -> Text {
  require candidate < @fates.size

  Fate { outcome, spans, losses } = @fates[candidate]
  homes = spans.map(at => @describe(at)).join(" and ")
  reasons = losses.map(loss => @explain_loss(loss)).join("; ")
  match outcome {
    :kept => "kept as {homes}"
    :merged => "merged into {homes}"
    :trimmed => "trimmed, and lives on in {homes}: {reasons}"
    :dropped => "dropped: {reasons}"
  }
}

fn Settlement.explain_loss<K: Shown + Equal>(self, loss: Loss<K>) -> Text {
  how = match loss.overlap {
    :crosses => "which it crossed"
    :inside => "which it was inside"
    :around => "which it contained"
    :same => "whose extent it shared"
  }

  why: Text = match loss.reason {
    :no_rule => "the table has no rule for that"
    :drop_rule => "the table says to drop"
    :trim_rule => "the table says to trim"
    :indivisible => "the table says to trim, but its kind is indivisible"
    :cannot_nest => "the table says to nest, but these kinds can't nest on one extent"
    :merge_blocked_by(blocker) =>
      "the table says to merge, but {@describe_rival(blocker)} was in the way"
    :too_short => "the table says to trim, and that left this stretch too short to keep"
  }

  "lost {loss.start}..{loss.end} to {@describe_rival(loss.winner)}, {how} ({why})"
}

// The overlap and the rule are about the rival as it was, so that's what has to be named.
fn Settlement.describe_rival<K: Shown + Equal>(self, rival: Rival<K>) -> Text {
  span = @spans[rival.span]
  now = @describe(rival.span)
  if rival.start == span.start and rival.end == span.end and rival.kind == span.kind { return now }
  "{rival.kind} {rival.start}..{rival.end} (now part of {now})"
}

fn Settlement.describe<K: Shown>(self, at: Size) -> Text {
  span = @spans[at]
  "{span.kind} {span.start}..{span.end}"
}
