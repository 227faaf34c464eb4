// Checks that a long span doesn't get slower to join for all that it holds, or that's in its way.
import overlaps { Candidate, Kind, Rule, Table }
import random
import ./support/answers { expect_equal }
import ./support/timing { expect_within }

type Label = word | intro | speech | host | guest

fn table_with(rules: [Rule<Label>]) -> Table<Label> {
  kinds = Label.all.map(name => Kind { name, priority: max(2 - Int(name), 0) })
  Table.new(kinds, rules)
}

fn word(at: Int) -> Candidate<Label> {
  Candidate { start: 10 * at + 2, end: 10 * at + 8, kind: :word }
}

fn fragment(at: Int, kind: Label, confidence: F64 = 1.0) -> Candidate<Label> {
  Candidate { start: 10 * at, end: 10 * at + 10, kind, confidence }
}

// The summary has the numbers of spans and losses, and each root that isn't a word.
fn expect_summary(rules: Table<Label>, candidates: [Candidate<Label>], expected: Str) {
  settled = rules.settle(candidates)
  var got = "{settled.spans.size} spans, {settled.fates.sum(fate => fate.losses.size)} losses"
  for span in settled.spans {
    if span.parent is not none or span.kind == :word { continue }
    got.add("; {span.kind} {span.start}..{span.end} ({span.confidence})")
    if span.children.size > 0 { got.add(" holds {span.children.size}") }
    if span.gaps.size > 0 { got.add(" with gaps") }
  }

  expect_equal("the summary", got, expected)
}

// The usual candidates are much the same as the awkward ones, but give no trouble.
fn expect_quick(
  name: Str,
  rules: Table<Label>,
  usual: [Candidate<Label>],
  awkward: [Candidate<Label>],
  summary: Str,
) {
  expect_within(
    5,
    name,
    () => { _ = rules.settle(usual) },
    () => expect_summary(rules, awkward, summary),
  )
}

fn intro_before_a_transcript() {
  rules = table_with([
    :containing(:speech, :word, :nest),
    :joining(:speech, :speech, 2),
    :joining(:intro, :speech, 2),
  ])
  usual =
    List.filled_by(100_000, at => word(at)) + List.filled_by(100_000, at => fragment(at, :speech))
  summary = "100002 spans, 0 losses; intro -10..0 (1); speech 0..1000000 (1) holds 100000"
  expect_quick("an intro", rules, usual, usual + [fragment(-1, :intro)], summary)
}

fn far_neighbor() {
  rules = table_with([:joining(:speech, :speech, Int.max_value())])
  usual = List.filled_by(100_000, at => if at < 50_000 { word(at) } else { fragment(at, :speech) })
  summary = "50002 spans, 0 losses; speech -10..0 (1); speech 500000..1000000 (1)"
  expect_quick("a far neighbor", rules, usual, usual + [fragment(-1, :speech)], summary)
}

fn speakers_who_take_turns() {
  rules = table_with([
    :containing(:host, :word, :nest),
    :containing(:guest, :word, :nest),
    :joining(:host, :host, 0),
    :joining(:guest, :guest, 0),
    :joining(:host, :guest, 0),
  ])

  words = List.filled_by(200_000, at => word(at))
  turns = List.filled_by(200_000, at => {
    fragment(
      at,
      if at % 4 < 2 { :host } else { :guest },
      if at % 2 == 0 { F64(at + 1) } else { 0.0 },
    )
  })

  var rng = random.new(1)
  shuffled = turns.map(turn => Candidate { ..turn, confidence: rng.float() })
  summary = "200001 spans, 0 losses; guest 0..2000000 (199999) holds 200000"
  expect_quick("taking turns", rules, words + shuffled, words + turns, summary)
}

const voices: List<Label> = [:intro, :speech, :host, :guest]

// Each voice may or may not hold words, and most pairs of voices join.
fn draw_table(seed: Size) -> Table<Label> {
  var rng = random.new(u64(seed))
  var rules = List<Rule<Label>>()
  for at, voice in voices {
    if rng.below(3) > 0 { rules.push(:containing(voice, :word, :nest)) }
    for other in voices[at..] {
      gap = [0, 2, Int.max_value()][rng.below(3)]
      if rng.below(6) > 0 { rules.push(:joining(voice, other, gap)) }
    }
  }

  table_with(rules)
}

// There are three parts of this size, with an intro at each end. Each part has words, fragments or
// both, and its own two speakers and order of confidences. Its fragments touch, or else overlap.
fn draw_transcript(seed: Size, size: Int) -> List<Candidate<Label>> {
  var rng = random.new(~u64(seed))
  var candidates: List<Candidate<Label>> = [fragment(-1, :intro), fragment(3 * size, :intro)]
  for part in 0..3 {
    (has_words, has_fragments) =
      [(true, true), (true, true), (true, false), (false, true)][rng.below(4)]
    speakers = [voices[1 + rng.below(3)], voices[1 + rng.below(3)]]
    overlap = rng.below(2)
    slope = rng.below(3) - 1
    stride = 1 + rng.below(2)
    for at in part * size..(part + 1) * size {
      if has_words { candidates.push(word(at)) }
      confidence = if at % stride == 0 { F64(slope * at) } else { -F64.infinity() }
      said = fragment(at, speakers[at / stride % 2], confidence)
      if has_fragments {
        candidates.push(Candidate { ..said, end: said.end + overlap })
      }
    }
  }

  candidates
}

// If the time grew with the square, one long transcript would take 32 times as long as the short
// ones.
fn try_scaling(seed: Size) {
  rules = draw_table(seed)
  (short, long) = (draw_transcript(seed, 1_000), draw_transcript(seed, 32_000))
  expect_within(
    6,
    "transcript {seed}",
    () => {
      for _ in 0..32 { _ = rules.settle(short) }
    },
    () => { _ = rules.settle(long) },
  )
}

fn main() {
  intro_before_a_transcript()
  far_neighbor()
  speakers_who_take_turns()
  for seed in 0..40 { try_scaling(seed) }
}
