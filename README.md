# overlaps
Several detectors run over one text or timeline, and one sees a date where another sees part of a link. This package decides what to keep. You give it the candidate spans, and a table that says which kinds win, nest, merge, join or get trimmed. It returns spans that are either separate or properly nested, and tells you what became of every candidate and why.

## Getting started
Run `stet add DIR local/overlaps` in your project, where DIR is this folder. Then build a table, and settle some candidates by it.

```stet
import local/overlaps { Candidate, Kind, Table }

type Label = link | date | sentence

fn main() {
  kinds: List<Kind<Label>> = [
    Kind { name: :link, priority: 1, is_indivisible: true },
    Kind { name: :date },
    Kind { name: :sentence },
  ]

  rules = Table.new(kinds, [
    :containing(:link, :date, :drop),
    :crossing(:link, :date, :trim),
    :containing(:sentence, :link, :nest),
    :containing(:sentence, :date, :nest),
  ])

  settled = rules.settle([
    Candidate { start: 10, end: 20, kind: :date, confidence: 0.9 },
    Candidate { start: 4, end: 25, kind: :link, confidence: 0.6 },
    Candidate { start: 0, end: 30, kind: :sentence },
  ])

  for span in settled.spans { Console.print("{span.kind} {span.start}..{span.end}") }
  Console.print(settled.explain(0))
}
```
It prints the two spans that survive, and then what became of the date.
```text
sentence 0..30
link 4..25
dropped: lost 10..20 to link 4..25, which it was inside (the table says to drop)
```
To see trimming, merging and joining too, run `stet run demo/main.stet` in this folder.

## Reading the result
- `spans` lists the survivors in reading order, and everything else names a span by its position in that list. Each has a `start`, `end`, `kind`, `confidence`, `parent` and `children`. Its `gaps` are the stretches that it covers only because of a join.
- `roots` lists the spans that have no parent.
- `sources[s]` lists the candidates that are in span s, strongest first. Use it to get back to your own data.
- `fates[i]` says what became of candidate i. Its `outcome` is `:kept`, `:merged`, `:trimmed` or `:dropped`, and its `spans` hold what's left of it. Each of its `losses` has the stretch that was lost, the `winner`, the way that the two `overlap`, and the `reason`.
- `explain(i)` says the same in words.

A winner, or a span that blocked a merge, is described as it was when the loser met it. It may have grown or changed kind since, so its `span` says where it ended up.

## Candidates
A candidate covers the positions from `start` up to, but not including, `end`, so spans that only touch don't overlap. Positions are any Ints, such as bytes or nanoseconds. A kind is a case of your own variant, a Text or any other key.

Candidates are settled from the strongest to the weakest. The stronger of two is the one whose kind has the higher `priority`. Ties go to the higher confidence, the longer span, the earlier start, and last the kind that's listed first. Candidates that are equal in every way count as one, and share a fate.

`settle` fails, and names the candidate, if a kind isn't in the table, a span is empty or backward, or a confidence is NaN.

## The table
Use `:containing(outer, inner, action)` for one span inside another, and `:crossing(a, b, action)` for spans that overlap with neither inside the other. The action is done to the weaker span, whichever kind that has.

| Action | What happens to the weaker span |
|-|-|
| `:drop` | It's dropped. This also happens where the two kinds have no rule for that overlap, and no join rule. |
| `:trim` | It loses what the winner covers, which may split it or leave nothing. Each piece that's left is judged again. If its kind `is_indivisible`, it's dropped whole instead. |
| `:merge` | The two become one span with the winner's kind and confidence, which goes on to merge with others. If that can't nest with some span that it then overlaps, the merge is called off and the weaker span is dropped. |
| `:nest` | Both survive, one inside the other. A span needs this rule with every span above it, and not just with its parent. |

If a candidate meets several winners, dropping comes first, then trimming, merging and nesting. Two spans with the same extent each contain the other, so they nest if they can, or else merge if a rule says to, and otherwise the weaker is dropped.

To keep trims from leaving scraps, give a kind a `least_length`. A shorter piece that a trim leaves is called a *sliver*, and is lost as `:too_short`. A candidate that no trim touches is never a sliver.

Detectors often report in fragments, such as a name word by word. The rule `:joining(a, b, gap)` makes one span of two that have these kinds, in either order, and are at most `gap` apart. Spans that touch are 0 apart. With `:joining(:speech, :speech, 2)`, speech 0..10, 10..20 and 22..30 become speech 0..30, with the gap 20..22. A join works like a merge and is reported as one, but nothing is lost if it's called off. Weaker candidates then meet the joined span, gap and all. A join rule also merges its kinds, in each way of overlapping that has no rule of its own.

**With join rules, don't settle a result's own spans again,** since that may join or drop some of them. A joined span has the confidence of its strongest fragment, so the second time it may join across a span that was in its way the first time. Keep the original candidates, and add to those.

`Table.new` fails, and names the kind or the rule, for a kind that's listed twice, a negative least length, a rule about an unknown kind, two rules that disagree, a rule that crossing spans nest, or a negative gap.

NOTES.md has the finer rules, such as which neighbor a span joins first.

## Speed
A million candidates that each overlap a few others take 3 to 6 seconds, and a million fragments join in 1 to 14 seconds. Each needs about 500 MB. Build a table once and reuse it, since only building it takes time for the kinds and rules that a call doesn't use.

These inputs can still be slow. In each, the time grows with the product of two numbers, so five times as many of both take 25 times as long.
- Many candidates each overlap many survivors. It takes 3 to 6 seconds to settle 20,000 spans that each hold the next.
- Many merges are called off, and each would have changed the kind of a span that holds many others. With 20,000 of each, that takes 10 seconds.
- A join is called off many times, each time after it has merged with a span that it crosses and taken in many others. With 20,000 of each, that takes 16 seconds.
- Many joins each meet a crowd of very many kinds. With 100,000 fragments and 1,000 kinds, that takes 6 seconds.
- Many fragments of very many kinds could join across a crowd that's nearer than any neighbor, and that they can't join. With 100,000 fragments and 1,000 kinds, that takes 13 seconds.

## What's proved
The compiler proves these for every call that doesn't panic.
- `Table.new` and `settle` fail for just the mistakes above, and `settle` never loops forever. A table has just the kinds and rules that you gave it.
- Any two spans are separate, or one is inside the other and your table lets it nest there. The spans are in reading order, none is empty, and `parent`, `children` and `roots` agree with their extents.
- A span's sources are just the candidates whose fates name it, and it has the kind and confidence of the strongest. Each weaker source's kind has some rule to merge or join with a stronger one's.
- A span's gaps are just the stretches that none of its sources found and kept. No gap is at an end of its span, or is longer than the widest join rule among its sources' kinds allows. Candidates that only touch also need a join rule to become one span.
- Every candidate has a fate, and each of its positions is either lost once or is in one of its spans. A candidate of an indivisible kind is never trimmed.
- Nothing is lost except to a stronger span that survived, and the reason is what your table says about the overlap that the loss reports.
- A candidate loses nothing unless a stronger one overlaps it, or is within the greatest gap of any join rule among the kinds in the input. If no other candidate at all is that near, it's kept just as it was found.
- No piece that survives a trim is shorter than its kind's least length, and only a sliver is lost as `:too_short`.
- A join that's called off leaves every survivor as it was. This is proved of that one step.
- Leaving out dropped candidates changes no span and no other fate.
- The same candidates in any order give the same spans and fates.

The last two are in proved.stet, and are proved for kinds that are Ints. The one before them is in core/join.stet. The rest are in overlaps.stet, and are proved for kinds that are Ints, Texts and a variant. The proofs assume the claims of Stet's own libraries, and that memory doesn't run out. `stet prove` also lists `entered` as assumed to return, but that only repeats a call that `settle` has already made.

## What's only tested
The proofs limit what an answer can be, but don't single out the right one. So the tests compare every span and fate with those of a slow, plain version, on thousands of random tables. They and the examples check these things:
- Spans nest, merge and join whenever the table says to, by the right rule and in the right order. A merge or a join is only called off if a span is really in its way.
- A candidate loses no more than it has to, and every sliver is lost as `:too_short`.
- A loss names the right winner or blocker, exactly as it stood when the loser met it.
- Spans with the same extent follow the right rule, and the right one is the outer.
- The shortcuts for crowds and for many kinds change no answer.

Other tests check the words of explanations and errors, which mistake an error names, and that nothing panics with positions from all over Int's range. `explain` does panic if it isn't given the position of a candidate. The scripts in test/ check the speed.
