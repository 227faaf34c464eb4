# Notes

## Open questions about the spec
None.

## Rules that must always hold
These hold for every table.

1. Any two surviving spans are separate, or one is inside the other and the table lets it nest there.
2. A dropped span never knocks out another: leave it out of the input, and nothing else changes.
3. A span of an indivisible kind is never trimmed.
4. The order in which I supply candidates doesn't affect the result.
5. Every candidate has a fate. Whatever part of it didn't survive has a reason, which names a span that did.
6. A span never loses anything to a weaker one.
7. No gap in a span is longer than a join rule between its sources' kinds allows.
8. A join that's called off changes nothing.
9. No piece that survives a trim is shorter than its kind's least length.
10. Only a sliver is ever lost as too short.
11. Once a table is built, kinds that a call doesn't use, and their rules, don't noticeably slow that call.

## Other rules
- Precedence goes by the kind's priority, then the higher confidence, the longer span, the earlier start, and last the kind that the table lists first.
- If the table has no rule for an overlap, and no join rule for the two kinds, the weaker span is dropped, and its reason says that there was no rule.
- A winner in the middle of a span that it trims splits that span, and both ends are kept unless they're slivers.
- If several winners ask for different things, dropping comes before trimming, trimming before merging, and merging before nesting. So a candidate is dropped whole even by a span in a part that would have been trimmed away.
- A merge that would run into a third span is called off and the newcomer is dropped, since a span that has survived is never cut or dropped later.
- Spans with the same extent nest in one order that's fixed for the whole table. So a circle of nesting rules is broken at the same rule, whichever of its kinds are in the input.
- A weak span can merge two stronger ones that had nested, if it merges with the inner one first, and that then crosses the outer and has a rule to merge.
- When several survivors would drop a candidate, or block its merge, the reason names the strongest. When nested survivors trim it, the reason names the outermost.
- Each piece that a trim leaves, unless it's a sliver, is judged by itself, from left to right, with the precedence of the whole candidate. One piece may be dropped while another survives.
- A merge starts with the strongest survivor that the newcomer merges with. From there on the rules are those of the merged span's kind, so a weak bridge between two spans fuses them only if their kinds have a rule to merge. Where three or more are fused, some two of them may have none.
- A growing span takes in at once all the weaker survivors that it merges with, once no stronger one is left to merge with. So it takes in one that it could have held if it had grown by another first.
- An indivisible span may still be merged or joined, or hold others, since it loses nothing by any of those.
- Of two nested spans with the same extent, the outer is the kind that can hold the other. If each can, it's the one with fewer kinds above it by one-way nesting rules, and then the one that's listed first.
- A confidence of -0.0 is the same as 0.0.

### Joins
- A join rule names two kinds, in either order, and a greatest gap. Spans that touch have a gap of 0. A table is refused, naming the rule, for a negative gap, an unknown kind, or two different gaps for one pair.
- A join rule counts as a merge rule for each way that its kinds can overlap that has no rule of its own. So two spans with one extent and a join rule merge, even if there's a rule to drop or trim for one of the two ways of containing.
- As soon as a candidate or a trimmed piece has survived, the span that it's in tries to join, even if that span didn't grow. No other span does. What's judged later meets the joined span, gap and all.
- A span's neighbor on each side is the nearest survivor there that's within the gap of a join rule for the two kinds, and of equally near ones the outermost. If that join is called off, no other survivor on that side is tried.
- The stronger neighbor is tried first, or the left if they're equally strong. A span is as strong as its strongest source, however it has grown, so only pieces of one candidate are equally strong.
- A joined span covers both and the gap, has the stronger one's kind and confidence, and goes on to merge as any merged span does. If it then can't nest with something that it overlaps, the join and its merges are called off, and the other neighbor is tried. After a join, the new span looks for neighbors afresh.
- Fates, sources and explanations treat a join as a merge.
- A span's gaps are the stretches that it covers but that none of its sources supplied, in order, each taken as far as it runs. What a source lost, it didn't supply.
- A source supplies all that it found and didn't lose, even a stretch that it kept in another span. So if one piece of a trimmed candidate joins across a later piece, which then nests there, that stretch isn't a gap.
- Twice as long a transcript takes about twice the time, even if its fragments are of many kinds, its span keeps changing kind, or its words keep calling off a join.
- With join rules, settling a result's own spans again may join or drop some of them. To add to a result, keep the original candidates and add to those.

### Slivers
- A kind has a least length, which is 0 unless given. A table is refused, naming the kind, if one is negative.
- A sliver is a piece that a trim leaves and that's shorter than its candidate's kind's least length. It's measured by itself, as that trim left it, whatever it might have merged or joined with. A candidate that no trim touches is never a sliver.
- A sliver is left out of the result at once. It's never judged again, merged or joined.
- A sliver affects nothing that's judged after it, and calls off no join, even if another piece of its candidate survives. So a least length may change the fates of candidates that have no sliver.
- Each sliver is a loss of its own, as too short, even if another rule would have taken it too. It names the same winner and overlap as that trim's loss just before it, or just after it if there's none before. So its winner only touches it.
- The explanation of a sliver says that the stretch was too short to keep, and names the winner. A candidate with nothing left is dropped.
