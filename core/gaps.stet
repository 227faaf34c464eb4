// Works out which stretches of a span none of its sources supplied.
import ./extent { Extent }
import ./fate { Fate }
import ./precedence { Contender }

// Returns the gaps of each span. The fates name the spans by their positions in this list.
pub fn gaps_in(spans: [Extent], fates: Map<Contender, Fate<Size>>) -> List<List<Extent>> {
  var supplies = List.filled(spans.size, List<Extent>())
  for contender, fate in fates {
    lost = fate.losses.map(loss => Extent { start: loss.start, end: loss.end })
    kept = uncovered(contender.region.extent, lost)
    for at in fate.spans { supplies[at].extend(overlapping(kept, spans[at])) }
  }

  List.filled_by(spans.size, at => uncovered(spans[at], supplies[at]))
}

// Returns the stretches of an extent that none of the parts covers, each as far as it runs.
fn uncovered(whole: Extent, parts: [Extent]) -> List<Extent> {
  var stretches = List<Extent>(), done_to = whole.start
  for each in parts.sorted_by(each => each.start) {
    end = min(each.start, whole.end)
    if done_to < end { stretches.push(Extent { start: done_to, end }) }
    done_to = max(done_to, each.end)
  }

  if done_to < whole.end { stretches.push(Extent { start: done_to, end: whole.end }) }
  stretches
}

// This is a binary search, since a candidate may have been trimmed into very many spans.
fn overlapping(stretches: [Extent], extent: Extent) -> [Extent] {
  rest = stretches[stretches.partition_point(each => each.end <= extent.start)..]
  rest[..rest.partition_point(each => each.start < extent.end)]
}
