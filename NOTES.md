# Notes

## Rules that must always hold
1. Any two surviving spans are separate, or one is inside the other and the table lets it nest there.
2. A dropped span never knocks out another: leave it out of the input, and nothing else changes.
3. A span of an indivisible kind is never trimmed.
4. The order in which candidates are supplied doesn't affect the result.
5. Every candidate has a fate. Whatever part of it didn't survive has a reason, which names a span that did.
6. A span never loses anything to a weaker one.
7. No gap in a span is longer than a join rule between its sources' kinds allows.
8. A join that's called off changes nothing.
9. No piece that survives a trim is shorter than its kind's least length, and only a sliver is ever lost as too short.
10. Once a table is built, kinds that a call doesn't use, and their rules, don't noticeably slow that call.

## Other rules
- A confidence of -0.0 is the same as 0.0.
- An indivisible span may still merge, join or hold others.
- When several survivors would drop a candidate, or block its merge, the reason names the strongest. When nested survivors trim it, the reason names the outermost.

### Trims
- A candidate is dropped whole even by a span in a part that would have been trimmed away.
- The pieces that a trim leaves are judged one at a time, from left to right, with the precedence of the whole candidate. One may be dropped while another survives, and a candidate with nothing left is dropped.
- A sliver is measured by itself, as that trim left it, and is lost at once. It's never judged again, merged or joined, and is in the way of nothing, even if another piece of its candidate survives. So a least length may change the fates of candidates that have no sliver.
- Each sliver is a loss of its own, as too short, even if another rule would have taken it too. It has the winner and overlap of that trim's loss just before it, or just after it if there's none before. So its winner only touches it, where every other winner overlaps what was lost.

### Merges
- A growing span takes in the stronger survivors that it merges with one at a time, starting with the strongest, and goes by the rules of its new kind after each. So a weak bridge fuses two spans, even two that had nested, only if their kinds have a rule to merge. Where three or more are fused, some two of them may have none.
- When no stronger one is left, it takes in at once all the weaker survivors that it merges with. That includes one that it could have held if it had grown by another first.

### Joins
- As soon as a candidate or a trimmed piece has survived, the span that it's in tries to join, even if that span didn't grow. No other span does. After a join, the new span looks for neighbors afresh, by its own kind and extent.
- A span's neighbor on each side is the nearest survivor there that's within the gap of a join rule for the two kinds, and of equally near ones the outermost.
- The stronger neighbor is tried first, or the left if they're equally strong. A span is as strong as its strongest source. If that join is called off, so are its merges, and the other neighbor is tried, but no farther survivor is.
- A span's gaps are the stretches that none of its sources supplied, in order, each taken as far as it runs. A source supplies all that it found and didn't lose, even a stretch that it kept in another span. A gap may hold other spans.
- Twice as long a transcript takes about twice the time, even if its fragments are of many kinds, its span keeps changing kind, or its words keep calling off a join.

### Spans with the same extent
- The rules for both ways of containing apply, and nesting comes first, then merging, trimming and dropping. So a join rule merges the two even if one of the ways has a rule to drop or trim.
- The outer is the kind that can hold the other. If each can, it's the one with fewer kinds above it by one-way nesting rules, and then the one that's listed first.
- They can't nest if they're of one kind. Nor can they if their rule is part of a circle of one-way nesting rules (a holds b, b holds c, c holds a) and its outer kind is listed after its inner, whichever of those kinds are in the input. If that leaves no rule to follow, the reason is `:cannot_nest`.
