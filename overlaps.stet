// Settles competing labeled spans over one sequence, by a table that says which kinds win, nest,
// merge or get trimmed.

pub module

import ./core/rulebook { Rulebook, Traits }

// What becomes of the weaker of two spans that overlap: :drop, :trim, :merge or :nest.
pub type Action = rulebook.Action

// A kind of span. Its name may be a case of your own variant, a Text, or any other key.
pub data Kind<K> {
  name: K,
  priority: Int = 0,             // A higher priority wins, whatever the confidences are.
  is_indivisible: Bool = false,  // Such a span is dropped where a rule would trim it.
}

// What to do with the weaker of two spans, whichever of the two kinds it has.
pub type Rule<K> =
  | crossing(K, K, Action)    // They overlap, and neither contains the other.
  | containing(K, K, Action)  // One of the first kind contains one of the second.

// Each case holds a position in the list of kinds or of rules.
pub type TableError =
  | repeated_kind(Size)
  | unknown_kind(Size)
  | conflicting_rule(Size)
  | crossing_nests(Size)

TableError is Shown {
  fn text(self) -> Text {
    match self {
      :repeated_kind(at) => "kind {at} has the same name as an earlier one"
      :unknown_kind(at) => "rule {at} names a kind that isn't in the table"
      :conflicting_rule(at) => "rule {at} contradicts an earlier rule"
      :crossing_nests(at) => "rule {at} asks for spans that cross to nest"
    }
  }
}

// The kinds and the rules between them. Build it once, and settle any number of sequences by it.
pub type Table<K: Key + Copy + Owned> { names: List<K>, numbers: Map<K, Size>, rulebook: Rulebook }

// Where there's no rule for an overlap, the weaker span is dropped.
pub fn Table.new(kinds: [Kind<K>], rules: [Rule<K>]) -> Table<K> fails TableError {
  var numbers = Map<K, Size>()
  for at, kind in kinds {
    if numbers.put(kind.name, at) is not none { fail :repeated_kind(at) }
  }

  var crossing = Map<(Size, Size), Action>(), containing = Map<(Size, Size), Action>()
  for at, rule in rules {
    (first, second, action) = match rule {
      :crossing(first, second, action) | :containing(first, second, action) =>
        (first, second, action)
    }

    a = numbers.get(first) else fail :unknown_kind(at)
    b = numbers.get(second) else fail :unknown_kind(at)
    if rule is :crossing(_, _, :nest) { fail :crossing_nests(at) }
    replaced = match rule {
      :crossing(_, _, _) => crossing.put((min(a, b), max(a, b)), action)
      :containing(_, _, _) => containing.put((a, b), action)
    }

    if replaced is some(earlier) and earlier != action { fail :conflicting_rule(at) }
  }

  traits =
    kinds.map(kind => Traits { priority: kind.priority, is_indivisible: kind.is_indivisible })
  Table {
    names: kinds.map(kind => kind.name),
    numbers,
    rulebook: Rulebook(traits, crossing, containing),
  }
}
