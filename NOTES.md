# Notes

## Open questions about the spec
SPEC.md is a brief, so these were decided here. Each could fairly have gone another way.

- **What is precedence?** The kind's priority, then the higher confidence, the longer span, the earlier start, and last the kind that the table lists first.
- **What if the table has no rule for an overlap?** The weaker span is dropped, and its reason says that there was no rule.
- **What does trimming do when the winner is in the middle of the loser?** It splits the loser, and both ends are kept.
- **What if several winners ask for different things?** Dropping comes before trimming, trimming before merging, and merging before nesting. So a candidate is dropped whole even by a span in a part that would have been trimmed away: a name 5..20 that a link 0..10 trims is dropped by a date 6..9 in that link, if it has no rule for dates. Trimming first would keep 10..20.
- **What if a merge would run into a third span?** The merge is called off and the newcomer is dropped, since a span that has survived is never cut or dropped later.
- **What if nesting rules form a circle?** Spans with the same extent nest in one order that's fixed for the whole table. So if a quote holds a parenthesis, that holds a sentence, and a sentence holds a quote, listed in that order, then a sentence that's just a quote can't hold it, though there's no parenthesis in the input. Ordering only the spans that are there would keep both, and drop one only when the whole circle has one extent.
- **Can a weak span merge two stronger ones that had nested?** Yes, if it merges with the inner one first, and that then crosses the outer and has a rule to merge. The alternative is to call that merge off.

## Rules that must always hold
1. Any two surviving spans are separate, or one is inside the other and the table lets it nest there.
2. A dropped span never knocks out another: leave it out of the input, and nothing else changes.
3. A span of an indivisible kind is never trimmed.
4. The order in which I supply candidates doesn't affect the result.
5. Every candidate has a fate. Whatever part of it didn't survive has a reason, which names a span that did.
6. A span never loses anything to a weaker one.

## Other rules
- When several survivors would drop a candidate, or block its merge, the reason names the strongest. When nested survivors trim it, the reason names the outermost.
- Each piece that a trim leaves is judged by itself, from left to right, with the precedence of the whole candidate. One piece may be dropped while another survives.
- A merge starts with the strongest survivor that the newcomer merges with. From there on the rules are those of the merged span's kind, so a weak bridge between two spans fuses them only if their kinds have a rule to merge. Where three or more are fused, some two of them may have none.
- An indivisible span may still be merged, or hold others, since it loses nothing by either.
- Of two nested spans with the same extent, the outer is the kind that can hold the other. If each can, it's the one with fewer kinds above it by one-way nesting rules, and then the one that's listed first.
- A confidence of -0.0 is the same as 0.0.
