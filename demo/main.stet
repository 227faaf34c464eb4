// Several detectors have looked at one line of text, and they disagree.
import overlaps { Candidate, Kind, Settlement, Table }

type Label = link | date | phone | name | quote

const line =
  `Ada King Lovelace wrote "see ex.org/1843-07-10 by 10 July 555 0100" to Charles Babbage`

// Stands in for a detector, which found these words.
fn found(kind: Label, words: Str, confidence: F64) -> Candidate<Label> {
  start = line.find_bytes(words) else panic("the words aren't in the line")
  Candidate { start, end: start + words.size, kind, confidence }
}

// A parent comes before its children, so walking the forest needs no recursion.
fn print_forest(settled: Settlement<Label>) {
  var depths = List<Size>()
  for span in settled.spans {
    depth: Size = if span.parent is some(parent) { depths[parent] + 1 } else { 0 }
    depths.push(depth)
    gaps = span.gaps.map(gap => ", with a gap at {gap.start}..{gap.end}").join("")
    Console.print("{"  ".repeat(depth)}{span.kind}: [{line[span.start..span.end]}]{gaps}")
  }
}

fn main() {
  kinds: List<Kind<Label>> = [
    Kind { name: :link, priority: 2, is_indivisible: true },
    Kind { name: :phone, priority: 1, is_indivisible: true },
    Kind { name: :date },
    Kind { name: :name },
    Kind { name: :quote },
  ]

  rules = Table.new(kinds, [
    :containing(:link, :date, :drop),
    :crossing(:phone, :date, :trim),
    :crossing(:name, :name, :merge),
    :joining(:name, :name, 1),
    :containing(:quote, :link, :nest),
    :containing(:quote, :phone, :nest),
    :containing(:quote, :date, :nest),
  ])

  candidates = [
    found(:date, "1843-07-10", 0.95),
    found(:link, "ex.org/1843-07-10", 0.8),
    found(:name, "Ada King", 0.9),
    found(:name, "King Lovelace", 0.6),
    found(:date, "10 July 555", 0.7),
    found(:phone, "555 0100", 0.9),
    found(:quote, `"see ex.org/1843-07-10 by 10 July 555 0100"`, 1.0),
    found(:name, "Charles", 0.7),
    found(:name, "Babbage", 0.8),
  ]

  settled = rules.settle(candidates)
  print_forest(settled)
  Console.print("")
  for at, candidate in candidates {
    Console.print("{candidate.kind} {candidate.start}..{candidate.end}: {settled.explain(at)}")
  }
}
