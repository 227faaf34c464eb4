// Settles large inputs of several shapes, and prints how long each took. Most of the shapes would
// take hours if each candidate had to look at every survivor.
import overlaps { Candidate, Kind, Table }
import random
import ./support/answers { expect_equal }
import ./support/timing { settle_timed }

const size = 200_000

type Label = word | speech | music

fn timeline(least_length: Int = 0) -> Table<Label> {
  kinds = Label.all.map(name => Kind { name, priority: -Int(name), least_length })
  Table.new(kinds, [
    :crossing(:word, :word, :trim),
    :containing(:speech, :word, :nest),
    :crossing(:speech, :word, :trim),
    :crossing(:speech, :speech, :merge),
    :containing(:speech, :speech, :merge),
    :containing(:music, :word, :trim),
    :containing(:music, :music, :nest),
  ])
}

fn expect_spans(shape: Str, candidates: [Candidate<Label>], expected: Int, least_length: Int = 0) {
  spans = settle_timed(shape, timeline(least_length), candidates).spans.size
  expect_equal("{shape}: spans", spans, expected)
}

fn main() {
  var rng = random.new(1)
  scattered = List.filled_by(size, _ => {
    start = rng.below(size * 5)
    kind = Label.all[rng.below(3)]
    Candidate { start, end: start + 1 + rng.below(30), kind, confidence: rng.float() }
  })

  _ = settle_timed("scattered", timeline(), scattered)
  _ = settle_timed("scattered, with slivers", timeline(least_length: 5), scattered)

  words = List.filled_by(size / 2, at => {
    Candidate { start: at * 10 + 2, end: at * 10 + 8, kind: Label.word, confidence: rng.float() }
  })

  windows = List.filled_by(size / 2, at => {
    Candidate { start: at * 10, end: at * 10 + 20, kind: Label.speech }
  })

  whole = Candidate { start: 0, end: size * 5, kind: Label.music }
  expect_spans("a chain of merges around words", words + windows, words.size + 1)
  expect_spans("one span split by every word", words + [whole], words.size * 2 + 1)
  expect_spans("one span split into slivers", words + [whole], words.size, least_length: 5)

  bursts = words.map(word => Candidate { ..word, kind: :speech })
  bridge = Candidate { ..whole, kind: :speech, confidence: -1.0 }
  expect_spans("one span that merges all the others", bursts + [bridge], 1)

  // Here every two spans overlap, so the work does grow with the square of their number.
  rings = List.filled_by(3_000, at => Candidate { start: -at, end: at + 1, kind: Label.music })
  expect_spans("each span inside the next", rings, rings.size)
}
