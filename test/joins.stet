// Joins a million fragments into one span, in several orders of strength, and prints how long each
// took. These would take hours if a join looked again at all that the span already has.
import overlaps { Candidate, Kind, Table }
import random
import ./support/answers { expect_equal }
import ./support/timing { settle_timed }

const size = 1_000_000

type Label = word | speech | music

fn expect_one_root(shape: Str, greatest_gap: Int, candidates: [Candidate<Label>], gaps: Int) {
  kinds = Label.all.map(name => Kind { name, priority: Int(name == :word) })
  timeline = Table.new(kinds, [
    :joining(:speech, :speech, greatest_gap),
    :joining(:speech, :music, greatest_gap),
    :containing(:speech, :word, :nest),
  ])

  settled = settle_timed(shape, timeline, candidates)
  expect_equal("{shape}: roots", settled.roots.size, 1)
  expect_equal("{shape}: gaps", settled.spans[0].gaps.size, gaps)
}

fn fragment(at: Int, kind: Label, confidence: F64) -> Candidate<Label> {
  Candidate { start: at * 10, end: at * 10 + 8, kind, confidence }
}

fn main() {
  var rng = random.new(1)
  shuffled = List.filled_by(size, at => fragment(at, :speech, rng.float()))
  expect_one_root("in random order", 2, shuffled, size - 1)
  expect_one_root("across any gap", Int.max_value(), shuffled, size - 1)

  rising = List.filled_by(size, at => fragment(at, :speech, F64(at)))
  expect_one_root("from right to left", 2, rising, size - 1)

  // Music doesn't join music, so the last to be judged sets off all the joins.
  chain = List.filled_by(size, at => {
    if at == 0 { fragment(at, :speech, F64(size)) } else { fragment(at, :music, F64(at)) }
  })

  expect_one_root("all at once", 2, chain, size - 1)

  // Every other fragment is a weak bridge, which hands the span to a stronger fragment.
  bridged =
    List.filled_by(size / 2, at => fragment(at, :speech, F64(if at % 2 == 0 { at } else { -at })))
  words = bridged.map(each => Candidate { ..each, start: each.start + 2, kind: :word })
  expect_one_root("around words, by ever stronger ones", 2, bridged + words, size / 2 - 1)
}
