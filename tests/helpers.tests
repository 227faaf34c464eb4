// A small vocabulary for the examples.
import overlaps { Candidate, Kind, Loss, Overlap, Reason, Rival, Rule, Settlement, Table }

pub type Label = link | date | name | number | sentence

// A link beats a date, and so on down the list. Only a number is indivisible.
pub fn table_with(rules: [Rule<Label>]) -> Table<Label> {
  kinds = Label.all.map(label => Kind {
    name: label,
    priority: -Int(label),
    is_indivisible: label == :number,
  })

  Table.new(kinds, rules)
}

pub fn found(kind: Label, start: Int, end: Int, confidence: F64 = 1.0) -> Candidate<Label> {
  Candidate { start, end, kind, confidence }
}

pub fn met(kind: Label, start: Int, end: Int, span: Size) -> Rival<Label> {
  Rival { start, end, kind, span }
}

pub fn lost(
  start: Int,
  end: Int,
  winner: Rival<Label>,
  overlap: Overlap,
  reason: Reason<Label>,
) -> Loss<Label> {
  Loss { start, end, winner, overlap, reason }
}

// Writes the forest as in "sentence 0..9 (date 0..4, name 5..9), link 12..20".
pub fn outline(settled: Settlement<Label>) -> Text { outline_of(settled, settled.roots) }

fn outline_of(settled: Settlement<Label>, siblings: [Size]) -> Text {
  siblings
    .map(at => {
      span = settled.spans[at]
      head = "{span.kind} {span.start}..{span.end}"
      if span.children.is_empty() { head } else { "{head} ({outline_of(settled, span.children)})" }
    })
    .join(", ")
}
