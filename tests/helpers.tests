// A small vocabulary for the examples.
import overlaps { Candidate, Kind, Loss, Overlap, Reason, Rival, Rule, Settlement, Table }

pub type Label =
  | link
  | date
  | name
  | number
  | sentence
  | quote
  | page
  | note
  | phone
  | street
  | city
  | word
  | speech
  | music
  | jingle
  | beep
  | intro
  | host

pub const lowest = Int.min_value()
pub const highest = Int.max_value()

// A link beats a date, and so on down the list. Only a number is indivisible.
pub fn table_with(rules: [Rule<Label>]) -> Table<Label> {
  kinds = Label.all.map(label => Kind {
    name: label,
    priority: -Int(label),
    is_indivisible: label == :number,
  })

  Table.new(kinds, rules)
}

// Every priority is 0, apart from that of a kind which is singled out. The answer has to be the
// same whichever candidate comes first, forward or backward.
pub fn settle(
  rules: [Rule<Label>],
  candidates: [Candidate<Label>],
  special: Kind<Label> = Kind { name: :speech },
) -> Settlement<Label> {
  kinds = Label.all.map(name => if name == special.name { special } else { Kind { name } })
  level = Table.new(kinds, rules)
  settled = level.settle(candidates)
  for first in 0..candidates.size {
    rotated = List.filled_by(candidates.size, at => (first + at) % candidates.size)
    for order in [rotated, rotated.reversed()] {
      again = level.settle(order.map(at => candidates[at]))
      expect again.spans == settled.spans and again.fates == order.map(at => settled.fates[at])
    }
  }

  settled
}

pub fn found(kind: Label, start: Int, end: Int, confidence: F64 = 1.0) -> Candidate<Label> {
  Candidate { start, end, kind, confidence }
}

pub fn met(kind: Label, start: Int, end: Int, span: Size) -> Rival<Label> {
  Rival { start, end, kind, span }
}

pub fn lost(
  start: Int,
  end: Int,
  winner: Rival<Label>,
  overlap: Overlap,
  reason: Reason<Label>,
) -> Loss<Label> {
  Loss { start, end, winner, overlap, reason }
}

// Writes the forest as in "sentence 0..9 [date 0..4, name 5..9], speech 12..20 (0.5) gap 14..15".
// A confidence of 1 is left out.
pub fn outline(settled: Settlement<Label>) -> Text {
  var written = 0
  text = outline_under(none, settled, edit written)
  expect written == settled.spans.size
  text
}

// This follows the links to children, and expects the parents and the order of the spans to agree.
fn outline_under(parent: Size?, settled: Settlement<Label>, edit written: Int) -> Text {
  siblings = if parent is some(at) { settled.spans[at].children } else { settled.roots }
  var texts = List<Text>()
  for at in siblings {
    span = settled.spans[at]
    expect at == written and span.parent == parent
    written += 1

    var text = "{span.kind} {span.start}..{span.end}"
    if span.confidence != 1.0 { text.add(" ({span.confidence})") }
    for gap in span.gaps { text.add(" gap {gap.start}..{gap.end}") }
    if span.children.size > 0 { text.add(" [{outline_under(at, settled, edit written)}]") }
    texts.push(text)
  }

  texts.join(", ")
}
