# overlaps
Several detectors run over one text or timeline, and one sees a date where another sees part of a link. This package settles such spans by a table that says which kinds win, nest, merge or get trimmed. It returns a forest of spans and the fate of every candidate, with a reason for every loser.

Add it with `stet add DIR local/overlaps`, where DIR is this folder.

```stet
import local/overlaps { Candidate, Kind, Table }

type Label = link | date | sentence

fn main() {
  kinds: List<Kind<Label>> = [
    Kind { name: :link, priority: 1, is_indivisible: true },
    Kind { name: :date },
    Kind { name: :sentence },
  ]

  rules = Table.new(kinds, [
    :containing(:link, :date, :drop),
    :crossing(:link, :date, :trim),
    :containing(:sentence, :link, :nest),
    :containing(:sentence, :date, :nest),
  ])

  settled = rules.settle([
    Candidate { start: 10, end: 20, kind: :date, confidence: 0.9 },
    Candidate { start: 4, end: 25, kind: :link, confidence: 0.6 },
    Candidate { start: 0, end: 30, kind: :sentence },
  ])

  for span in settled.spans { Console.print("{span.kind} {span.start}..{span.end}") }
  Console.print(settled.explain(0))
}
```
```text
sentence 0..30
link 4..25
dropped: lost 10..20 to link 4..25, which it was inside (the table says to drop)
```
demo/main.stet also shows trimming and merging. Build it with `stet build demo/main.stet -o tmp/demo`.

## Candidates
A candidate covers the positions from `start` up to, but not including, `end`, so spans that only touch don't overlap. Positions are any Ints, such as bytes or nanoseconds. A kind is a case of your own variant, a Text or any other key. `settle` fails for a kind that isn't in the table, a span that's empty or backward, or a confidence that's NaN, and says which candidate that was.

Candidates are settled from the strongest to the weakest. The stronger of two is the one whose kind has the higher `priority`. Ties go to the higher confidence, the longer span, the earlier start, and last the kind that's listed first. Candidates that are equal in every way count as one, and share a fate.

## The table
`:crossing(a, b, action)` is for spans that overlap with neither inside the other, and `:containing(outer, inner, action)` is for one inside another. Either way, the action is done to the weaker span, whichever kind that has.

| Action | What happens to the weaker span |
|-|-|
| `:drop` | It's dropped. This is also what happens where there's no rule. |
| `:trim` | It loses what the winner covers, which may split it or leave nothing. What's left is judged again. If its kind is indivisible, it's dropped whole. |
| `:merge` | The two become one span that covers both, with the winner's kind and confidence. That goes on to merge with any others that the table says it should. If it then can't nest with some span that it overlaps, the merge is called off and the newcomer is dropped. |
| `:nest` | Both survive, one as the other's descendant. A span needs this rule with every span above it, and not just its parent. |

If a candidate meets several winners, dropping comes first, then trimming, then merging. Two spans with the same extent each contain the other. They nest if they're of different kinds and a rule allows it, or else merge if a rule says to, and otherwise the weaker is dropped.

`Table.new` fails for a kind that's listed twice, a rule about an unknown kind, two rules that disagree, or a rule that crossing spans nest.

## The settlement
| | |
|-|-|
| `spans` | The survivors in reading order, each with its `start`, `end`, `kind`, `confidence`, `parent` and `children`. Everything else names a span by its position here. |
| `roots` | The spans that have no parent. |
| `fates[i]` | What became of candidate i. Its `outcome` is `:kept`, `:merged`, `:trimmed` or `:dropped`, and its `spans` hold what's left of it. Each of its `losses` has the stretch that was lost, the `winner`, the `overlap` and the `reason`. |
| `explain(i)` | The same in words. |
| `sources[s]` | The candidates that are in span s, strongest first. Use it to get back to your own data. |

## Speed
A million candidates that each overlap a few others take about 3 seconds and 400 MB. The time grows with the number of candidates, and with the number of survivors that each one overlaps. So it's quadratic if thousands of spans each cover thousands of others.

## What's proved
These hold for every call that returns. They're checked for kinds that are Ints, and apart from the last, for Texts and a variant too.
- Any two surviving spans are separate, or one is inside the other and your table has a rule that lets it nest there.
- A candidate of an indivisible kind is never trimmed.
- Every candidate has a fate. One that's kept or merged lies wholly within the span that its fate names, and one that's trimmed or dropped has at least one reason.
- A candidate that's dropped leaves the survivors exactly as it found them, so the next one meets no trace of it.
- `settle` never loops forever, and fails only for the three kinds of bad candidate above.
- The same candidates in any order give the same `spans` and `roots`, and give each candidate the same fate.

## What's only tested
The proofs don't say that the right span wins, or that the table's action is the one that's taken. Those are tested by examples, and against a slow, plain version on thousands of random tables. These are tested too:
- Leaving dropped candidates out of the input changes no span and no other fate.
- The `parent`, `children`, `roots` and `sources` agree with the spans and the fates.
- A candidate's losses and spans account for all of it, and each loss names a winner that's no weaker.
- Nothing panics. The package's own indexes are checked at run time, and `explain` requires the position of a candidate.
