// The join rules among the kinds that have survived so far. A search for a neighbor goes by these,
// so that the rest of a large table costs it nothing.
import ../rulebook { Rulebook }

// The kinds that one kind joins, and the greatest gap of any of those rules.
pub data Partners { kinds: List<Size>, widest_gap: Int }

// A kind waits, with the ids of its survivors, until one that it joins has survived too.
type Status = waiting(List<Size>) | partnered(Partners)

pub type Roster { kinds: Map<Size, Status> }

pub fn Roster.new() -> Roster { Roster { kinds: Map() } }

// Adds a survivor, and returns the ids of the earlier ones that were waiting for its kind.
pub fn Roster.add(edit self, rules: Rulebook, id: Size, kind: Size) -> List<Size> {
  waited = if @kinds.has(kind) { List<Size>() } else { @introduce(rules, kind) }
  if edit @kinds[kind] is :waiting(ids) {
    // Ids are given out in order, so any other is that of a span which is listed and has grown.
    is_new = ids.is_empty() or ids[ids.size - 1] < id
    if is_new { ids.push(id) }
  }

  waited
}

// Returns none if the kind joins none of those that have survived.
pub fn Roster.partners_of(self, kind: Size) -> read Partners? {
  if @kinds.get(kind) is some(:partnered(partners)) { partners } else { none }
}

pub fn Roster.has_partners(self, kind: Size) -> Bool { @partners_of(kind) is not none }

fn Roster.introduce(edit self, rules: Rulebook, kind: Size) -> List<Size> {
  @kinds[kind] = :waiting([])

  // A partner is in both lists, and either may be very long.
  in_table = rules.partners[kind]
  others = if in_table.size < @kinds.size { copy in_table } else { @kinds.keys() }
  var waited = List<Size>()
  for other in others {
    if @kinds.has(other) and rules.greatest_gap(kind, other) is some(gap) {
      @kinds[kind].add_partner(other, gap, edit waited)
      if other != kind { @kinds[other].add_partner(kind, gap, edit waited) }
    }
  }

  waited
}

fn Status.add_partner(edit self, partner: Size, gap: Int, edit waited: List<Size>) {
  match edit self {
    :waiting(ids) => {
      waited.extend(ids)
      self = :partnered(Partners { kinds: [partner], widest_gap: gap })
    }
    :partnered(partners) => {
      partners.kinds.push(partner)
      partners.widest_gap = max(partners.widest_gap, gap)
    }
  }
}
