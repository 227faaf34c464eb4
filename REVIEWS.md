# Reviews

## 2027-01-07, at 99539de
I found no wrong answer and no panic, but two inputs take minutes where seconds would do. Below, priorities are 0 and confidences 1.0 unless given, and a table has only the rules named.

### What I tried
- I added the package to a new program, and ran README's example, each kind of refusal and an empty table.
- I compared every span, link, source, gap and fate with a model of my own, on 100,000 random tables. They had up to 6 kinds named by Texts, up to 50 candidates, joins, least lengths, many ties, infinite confidences, and positions and priorities at both ends of Int. All agreed, given that a growing span takes in at once all the weaker survivors that it merges with. Taking them one at a time changes 229 answers, and neither README.md nor NOTES.md says which is meant.
- I timed 200,000 tied, equal or far-flung candidates, one span split by 200,000 others with and without slivers and joins, and tables of 100,000 kinds or 500,000 rules. Each took under a second.
- I tried the slow cases and open questions that README.md and NOTES.md name. The rules that the owner has already settled aren't raised again.

### Bugs
1. **One more candidate makes a transcript take 109 seconds instead of 0.2.**
   - Input: word has priority 2, and intro 1. Speech containing a word nests. Speech joins speech within 2, and intro joins speech within 2. For each i below 100,000, there's a word 10i+2..10i+8 and speech 10i..10i+10. That's about as many words as an audiobook has. Now add intro -10..0.
   - Right answer: the same spans and the intro, in about the same time. The intro can't hold words, so its join is called off. No candidate overlaps more than one other, and the ticket on joins asks for a million fragments in seconds.
   - What it did: 0.2 s without the intro, and 109 s with it. With 25,000 words it's 6 s, so it grows with the square. README's "Speed" admits this growth, but only shows it at 8,000 fragments and 1 to 3 seconds.
   - A far neighbor does the same. Word has priority 1, and speech joins speech within the highest Int. Speech -10..0, then 50,000 such words, then 50,000 touching fragments of speech after the last word take 37 s.
2. **A million fragments take 129 seconds to join if they're of many kinds.**
   - Input: 100 kinds, such as speakers, where each joins itself and every other within 1. For each i below 1,000,000, there's a candidate 3i..3i+2 of kind i mod 100, with a random confidence.
   - Right answer: one span in seconds, as the ticket on joins asks. README.md says 1 to 12 seconds, and doesn't say that the number of kinds or rules matters.
   - What it did: one span in 129 s, against 8 s with one kind. With 100,000 fragments of random kinds, it's 0.8 s for 10 kinds, 3.5 s for 100 and 24 s for 500.

### For the owner to decide
The ticket on slivers promises the same fate as before to a candidate that has no sliver, and wouldn't have merged or joined with one. NOTES.md gives two exceptions, and I saw both.

1. **A least length can drop a candidate that touches neither the sliver nor its winner.** Speech has priority 3, music 2 and jingle 1, and speech crossing music trims. The candidates are speech 13..22, music 10..18, jingle 5..12 and name 0..7. The name is kept. Give music a least length of 4, and the jingle survives and drops the name. Someone who redacts names would now miss it. The old fate can't be kept without letting a dropped span knock out another, which SPEC.md forbids.
2. **A least length can join two spans that were apart.** Speech has priority 3 and music 2. Music containing speech trims, a name containing speech nests, and name joins name within 2. The candidates are speech 12..15, music 10..30, and names 5..10 and 12..15. Both names are kept. Give music a least length of 4, and they become name 5..15, with the gap 10..12. Music 15..30 survives, so SPEC.md doesn't force this one.
