// Works out which stretches of a span none of its sources supplied.
part terms/gaps, proofs/gaps

import ./extent { Extent }
import ./fate { Fate, times_lost }
import ./precedence { Contender }

// Returns the gaps of each span. The fates name the spans by their positions in this list.
pub fn gaps_in(spans: [Extent], fates: Map<Contender, Fate<Size>>) -> List<List<Extent>> {
  claim result.size == spans.size
  claim every at, gaps in result { are_gaps_of(gaps, spans[at], at, fates) }

  var parts = List.filled(spans.size, List<Extent>())
  for contender, fate in fates {
    invariant parts.size == spans.size
    invariant every at, span in spans {
      every position in span.start..span.end {
        is_in(position, parts[at])
          == any done, its in fates { not _rest.has(done) and supplies(done, its, position, at) }
      }
    }

    hand_out(edit parts, spans, contender, fate)
  }

  List.filled_by(spans.size, at => uncovered(spans[at], parts[at]))
}

// Adds what a contender didn't lose to the parts of each span that it's in.
fn hand_out(edit parts: [List<Extent>], spans: [Extent], contender: Contender, fate: Fate<Size>) {
  proved require parts.size == spans.size
  claim every at, span in spans {
    every position in span.start..span.end {
      is_in(position, parts[at])
        == (is_in(position, (old parts)[at]) or supplies(contender, fate, position, at))
    }
  }

  lost = fate.losses.map(loss => Extent { start: loss.start, end: loss.end })
  kept = uncovered(contender.region.extent, lost)
  prove every position: Int {
    is_in(position, kept)
      == (contender.region.extent.has(position) and times_lost(fate.losses, position) == 0)
  }

  for done, at in fate.spans {
    invariant every i, span in spans {
      every position in span.start..span.end {
        is_in(position, parts[i])
          == (is_in(position, (old parts)[i])
            or fate.spans[..done].has(i) and is_in(position, kept))
      }
    }

    add_overlapping(edit parts[at], kept, spans[at])
  }
}

// This searches by halves, since a candidate may have been trimmed into very many spans.
fn add_overlapping(edit parts: List<Extent>, stretches: [Extent], span: Extent) {
  proved require stretches.strictly_sorted((a, b) => a.end < b.start)
  claim every position in span.start..span.end {
    is_in(position, parts) == (is_in(position, old parts) or is_in(position, stretches))
  }

  from = stretches.partition_point(each => each.end <= span.start)
  to = stretches.partition_point(each => each.start < span.end)
  parts.extend(stretches[from..to])
}

// Returns the stretches of an extent that none of the parts covers, each as far as it runs.
fn uncovered(whole: Extent, parts: [Extent]) -> List<Extent> {
  claim are_apart_in(result, whole)
  claim every position in whole.start..whole.end {
    is_in(position, result) != is_in(position, parts)
  }

  var stretches = List<Extent>(), done_to = whole.start
  order = parts.sorted_by(each => each.start)
  for at, each in order {
    invariant whole.start <= done_to and are_apart_in(stretches, whole)
    invariant every stretch in stretches { stretch.end < done_to }
    invariant every stretch in stretches {
      every later in order[at..] { stretch.end <= later.start }
    }

    invariant every earlier in order[..at] { earlier.end <= done_to }
    invariant every position in whole.start..min(done_to, whole.end) {
      is_in(position, stretches) != is_in(position, order[..at])
    }

    end = min(each.start, whole.end)
    if done_to < end { stretches.push(Extent { start: done_to, end }) }
    done_to = max(done_to, each.end)
  }

  if done_to < whole.end { stretches.push(Extent { start: done_to, end: whole.end }) }
  stretches
}
