# overlaps
Several detectors run over one text or timeline, and one sees a date where another sees part of a link. This package settles such spans by a table that says which kinds win, nest, merge, join or get trimmed. It returns a forest of spans and the fate of every candidate, with a reason for every loser.

Add it with `stet add DIR local/overlaps`, where DIR is this folder.

```stet
import local/overlaps { Candidate, Kind, Table }

type Label = link | date | sentence

fn main() {
  kinds: List<Kind<Label>> = [
    Kind { name: :link, priority: 1, is_indivisible: true },
    Kind { name: :date },
    Kind { name: :sentence },
  ]

  rules = Table.new(kinds, [
    :containing(:link, :date, :drop),
    :crossing(:link, :date, :trim),
    :containing(:sentence, :link, :nest),
    :containing(:sentence, :date, :nest),
  ])

  settled = rules.settle([
    Candidate { start: 10, end: 20, kind: :date, confidence: 0.9 },
    Candidate { start: 4, end: 25, kind: :link, confidence: 0.6 },
    Candidate { start: 0, end: 30, kind: :sentence },
  ])

  for span in settled.spans { Console.print("{span.kind} {span.start}..{span.end}") }
  Console.print(settled.explain(0))
}
```
```text
sentence 0..30
link 4..25
dropped: lost 10..20 to link 4..25, which it was inside (the table says to drop)
```
demo/main.stet also shows trimming, merging and joining. Build it with `stet build demo/main.stet -o tmp/demo`.

## Candidates
A candidate covers the positions from `start` up to, but not including, `end`, so spans that only touch don't overlap. Positions are any Ints, such as bytes or nanoseconds. A kind is a case of your own variant, a Text or any other key. `settle` fails for a kind that isn't in the table, a span that's empty or backward, or a confidence that's NaN, and says which candidate that was.

Candidates are settled from the strongest to the weakest. The stronger of two is the one whose kind has the higher `priority`. Ties go to the higher confidence, the longer span, the earlier start, and last the kind that's listed first. Candidates that are equal in every way count as one, and share a fate.

## The table
`:crossing(a, b, action)` is for spans that overlap with neither inside the other, and `:containing(outer, inner, action)` is for one inside another. Either way, the action is done to the weaker span, whichever kind that has.

| Action | What happens to the weaker span |
|-|-|
| `:drop` | It's dropped. This is also what happens where there's no rule, and no join rule for the two kinds. |
| `:trim` | It loses what the winner covers, which may split it or leave nothing. What's left is judged again, unless it's a sliver. If its kind is indivisible, it's dropped whole. |
| `:merge` | The two become one span that covers both, with the winner's kind and confidence. That goes on to merge with any others that the table says it should: stronger ones one at a time, and then all the weaker ones at once. If it then can't nest with some span that it overlaps, the merge is called off and the newcomer is dropped. |
| `:nest` | Both survive, one as the other's descendant. A span needs this rule with every span above it, and not just its parent. |

If a candidate meets several winners, dropping comes first, then trimming, then merging. Two spans with the same extent each contain the other. They nest if a rule allows it, or else merge if a rule says to, and otherwise the weaker is dropped. But they can't nest if they're of one kind, or if the rule is part of a circle of one-way nesting rules (a holds b, b holds c, c holds a) and its outer kind is listed after its inner. If that leaves no rule to follow, the reason is `:cannot_nest`.

`Table.new` fails for a kind that's listed twice or has a negative least length, a rule about an unknown kind, two rules that disagree, a rule that crossing spans nest, or a negative gap.

## Slivers
A trim keeps whatever is left, however small, unless the kind has a `least_length`. A piece that a trim leaves is a *sliver* if it's shorter than that. With `Kind { name: :music, least_length: 5 }`, music 0..100 that's trimmed by speech 2..40 and 43..60 keeps only 60..100, and loses 0..2 and 40..43 as `:too_short`.

- A piece is measured by itself, as that trim left it. A candidate that no trim touches is never a sliver, however short it is.
- A sliver is left out of the result, and is never merged or joined. A candidate with nothing left is dropped.
- Each sliver is a loss of its own, whose reason is `:too_short` even if another rule would have taken it too. It has the `winner` and `overlap` of that trim's loss just before it, or just after it if there's none before. **So this winner only touches the lost stretch,** where every other winner overlaps it.
- Like anything else that's lost, a sliver knocks out nothing, and is in the way of no merge or join. So giving a kind a least length can change the fates of candidates that have no sliver. One that a sliver would have dropped may now survive, and beat others in its turn.

## Joins
Detectors often report in fragments, such as a name word by word. `:joining(a, b, gap)` makes one span of two that have these kinds, in either order, and are at most `gap` apart. Spans that touch are 0 apart. With `:joining(:speech, :speech, 2)`, speech 0..10, 10..20 and 22..30 become speech 0..30, whose `gaps` list 20..22. A join rule also counts as a `:merge` rule for each way that its kinds can overlap that has no rule of its own.

As soon as a candidate or a trimmed piece has survived, the span that it's in tries to join:
1. Its neighbor on each side is the nearest survivor that's within the gap of a join rule for the two kinds, and of equally near ones the outermost. It tries the stronger neighbor first, or the left if they're equally strong. A span is as strong as its strongest source.
2. The two become one span that covers both and the gap, with the stronger one's kind and confidence. That goes on to merge with what it overlaps. An indivisible span may join too.
3. If it then can't nest with something that it overlaps, the join and its merges are called off. Nothing is lost for that, and the other neighbor is tried.
4. After a join, the new span looks for neighbors by its own kind and extent, until no join can be made.

Fates, sources and explanations treat a join as a merge.

**With join rules, don't settle a result's own spans again,** since that may join or drop some of them. Keep the original candidates, and add to those. Say that speech joins speech within 2. Speech 0..10 (0.9), beep 10..12 (0.8), speech 12..20 (0.5) and speech 20..30 (0.9) give speech 0..10, the beep and speech 12..30. That last span has the confidence 0.9, so as a candidate it would join speech 0..10 before the beep was judged, and the beep would be dropped.

A table without join rules makes three promises that give way to one, and only this far:

| Without join rules | With them |
|-|-|
| A span covers only what its sources supplied, and never unites candidates that only touch. | It may also bridge two stretches that they supplied, if a join rule between its sources' kinds allows that distance. Its `gaps` say what was covered that way. |
| A candidate loses nothing unless it overlaps a stronger one. | What's judged later meets the joined span, gap and all. So a candidate that lies in a gap may be dropped or trimmed. |
| A candidate that overlaps no other is kept just as it was found. | It may join, or lie in a gap, if another candidate is within a join rule's gap of it. |

## The settlement
| | |
|-|-|
| `spans` | The survivors in reading order, each with its `start`, `end`, `kind`, `confidence`, `parent`, `children` and `gaps`. Everything else names a span by its position here. |
| `roots` | The spans that have no parent. |
| `fates[i]` | What became of candidate i. Its `outcome` is `:kept`, `:merged`, `:trimmed` or `:dropped`, and its `spans` hold what's left of it. Each of its `losses` has the stretch that was lost, the `winner`, the `overlap` and the `reason`. |
| `explain(i)` | The same in words. |
| `sources[s]` | The candidates that are in span s, strongest first. Use it to get back to your own data. |

A span's `gaps` are the stretches that it covers but that none of its sources supplied, in order, each with a `start` and an `end` and taken as far as it runs. A source supplies what it found and didn't lose. A gap may hold other spans, which aren't its span's sources.

A `winner`, or a span that blocked a merge, has the `start`, `end` and `kind` that it had when the loser met it. Later merges and joins may have grown it or changed its kind, so its `span` says where it ended up, and `explain` gives both, as in `lost 12..15 to date 8..20 (now part of link 0..20)`.

## Speed
A million candidates that each overlap a few others take 3 to 6 seconds and about 500 MB. A million fragments join into one span in 1 to 14 seconds, depending on the order of their confidences, and take about 500 MB. They take little longer if they're of 100 kinds that all join.

A transcript of 200,000 words and as many fragments takes a second or two. That's so even if its span keeps changing kind, or its words keep it from joining a neighbor.

Build a table once, since that takes time for each rule. After that, a call's time doesn't grow with the kinds that it doesn't use, or with their rules, and 50,000 calls of three candidates take under 0.1 seconds. Having any join rule at all adds up to a third to the very quickest calls.

These can still be slow. In each, the time grows with the product of the two numbers, so five times as many of both take 25 times as long.

| What's slow | Example | Time |
|-|-|-|
| Many candidates that each overlap many survivors | 20,000 spans that each hold the next, or 20,000 candidates that each cover the same 20,000 words | 3 to 6 s, so about 2 minutes at 100,000 |
| Many merges that are called off, and that would each have changed the kind of a span that holds many others | 20,000 bridges from an intro to speech, which holds 20,000 words that the intro can't | 10 s, so about 4 minutes at 100,000 |
| A join that's called off again and again, each time after it has grown by merging with a span that it crosses, and taken in many others too | 20,000 fragments whose far neighbor is inside such a span, with one blocker and 20,000 spans to merge with in the gap | 16 s, so about 7 minutes at 100,000 |
| Many joins that each meet a crowd of very many kinds | 100,000 fragments that are kept from an intro by words of 1,000 kinds | 6 s, or 1 s with 100 kinds |
| Many fragments of very many kinds that join, if a crowd that they can't join is nearer than any neighbor and within a rule's gap | 100,000 fragments of 1,000 speakers who join across any gap, and who each also spoke before 100,000 words | 13 s, or 1 s with 100 speakers |

## What's proved
These rules hold for every call, unless it panics. Only tests look for panics. The rules limit what an answer can be, but don't single out the right one. So it's only tested that spans do nest, merge or join whenever your table says to, and that a candidate loses no more than it has to.

The claims are on `Table.new` and `Table.settle` in overlaps.stet, in the terms that terms.stet defines. They're proved for kinds that are Ints, Texts and a variant, apart from those that compare two calls, which are in proved.stet and are proved for Ints.

**The table**
- `Table.new` fails only for the six mistakes above, and always does for those. The table then has just the kinds, priorities, least lengths and rules that you gave it.
- `settle` never loops forever, and fails only for the three kinds of bad candidate above.

**The forest**
- Any two spans are separate, or the earlier one covers the later and your table has a rule that lets it hold that kind. No span is empty.
- A span's `parent` is the last earlier span that covers it. `children` and `roots` list just the spans with that parent, or with none, in order.
- Every position of a span was supplied by one of its `sources`, or is in one of its `gaps`, and never both. The gaps are in order, don't touch each other, and are never at either end of the span.
- No gap is longer than the widest join rule among the kinds of the span's sources allows, and candidates that only touch need such a rule too. So without join rules, no span has gaps.
- A span's `sources` are just the candidates whose fates name it, strongest first, and it has the kind and confidence of the first.
- Candidates share a span only by a rule: each weaker source's kind has some rule to merge or join with a stronger source's. That it's the rule for the way that they overlap is only tested.

**The fates**
- Every candidate has a fate. One that's kept or merged lies wholly within one span, and it's `:kept` if it's the strongest there. One that's trimmed has spans and losses, and one that's dropped has only losses.
- Each position of a candidate is lost just once, or else is in one of its spans.
- A candidate of an indivisible kind is never trimmed.
- Nothing is lost but to a stronger span that survived. A loss's `winner` lies within a span of the forest, and has the kind of one of that span's sources that's stronger than the loser. It overlaps the lost stretch, or touches it if that's `:too_short`.
- A loss's `overlap` is how the lost stretch lies against the `winner`. For a trim or a sliver, it's how a part of the candidate that includes the stretch lies.
- A loss's `reason` is what your table says about that `overlap` between the two kinds. So `:no_rule` means that there's none for it, and no join rule either.
- A candidate loses nothing unless a stronger one overlaps it or is within a join's reach. If no other candidate at all is that near, it's kept just as it was found. A join's reach is the greatest gap of any join rule between the kinds in the input.

**Slivers**
- No piece that survives a trim is shorter than its kind's least length. All that a trimmed candidate keeps is in unbroken stretches at least that long, each within one of its spans.
- Only a sliver is lost as `:too_short`. The stretch is shorter than its kind's least length, and each of its ends is an end of the candidate or is where a trim cut it. It has the `winner` and `overlap` of a trim's loss that's next to it.

**Joins**
- If a span tries its neighbors and every join is called off, nothing changes. This is proved of that one step, `join_once` in core/join.stet. A tally of the work is kept after it, to choose how later searches are made. That the choice changes no answer is only tested.

**Two calls**
- Leaving out any of the dropped candidates changes neither `spans` nor `roots`, nor any other candidate's fate.
- The same candidates in any order give the same `spans` and `roots`, and give each candidate the same fate.

The proofs assume the claims of Stet's own libraries, and that memory doesn't run out. `stet prove` also lists `entered` as assumed to return. That only repeats a call that `settle` has already made.

## What's only tested
These are tested by examples, and by comparing every span and fate with a slow, plain version on thousands of random tables, with and without join rules and least lengths:
- Dropping comes before trimming, and trimming before merging, and the right one of several winners or blockers is named.
- A trim takes just what the winners cover, and what's left is judged again.
- A sliver is lost as `:too_short` and not by some other rule, and names the winner before it where there's one on each side.
- A merge follows the rule for the way that the two spans overlap, goes as far as it should, and is only called off if a span is really in the way.
- A span joins whenever it should, with the right neighbor and in the right order, by the rule for those two kinds. A join is only called off if a span is really in the way, and leaves no mark on the one that's tried next.
- Which rule applies to two spans with the same extent, which of them is the outer if each can hold the other, and that spans of different kinds only get `:cannot_nest` in a circle of rules.
- A `winner` or a blocker is exactly a span that stood when the loser met it. The proofs would let it be any part of the span that it ended up in, with the `overlap` and `reason` that fit that part.

These are tested too:
- The shortcuts for crowds and for many kinds give the plain version's answers, on hundreds of random tables.
- Speed, by the scripts in test/. On fixed and on drawn inputs, they compare a large table with a small one, many kinds with one, and a long transcript with short ones.
- The words of `explain` and of the errors, and which mistake an error names.
- Nothing panics, with positions from all over Int's range. The package's own indexes are checked at run time, and `explain` requires the position of a candidate.
