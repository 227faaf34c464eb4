# Reviews

## 2027-01-07, at 99539de
I found no wrong answer and no panic, but two inputs take minutes where seconds would do. Below, priorities are 0 and confidences 1.0 unless given, and a table has only the rules named.

### What I tried
- I added the package to a new program, and ran README's example, each kind of refusal and an empty table.
- I compared every span, link, source, gap and fate with a model of my own, on 100,000 random tables. They had up to 6 kinds named by Texts, up to 50 candidates, joins, least lengths, many ties, infinite confidences, and positions and priorities at both ends of Int. All agreed, given that a growing span takes in at once all the weaker survivors that it merges with. Taking them one at a time changes 229 answers, and neither README.md nor NOTES.md says which is meant.
- I timed 200,000 tied, equal or far-flung candidates, one span split by 200,000 others with and without slivers and joins, and tables of 100,000 kinds or 500,000 rules. Each took under a second.
- I tried the slow cases and open questions that README.md and NOTES.md name. The rules that the owner has already settled aren't raised again.

### Bugs
1. **One more candidate makes a transcript take 109 seconds instead of 0.2.**
   - Input: word has priority 2, and intro 1. Speech containing a word nests. Speech joins speech within 2, and intro joins speech within 2. For each i below 100,000, there's a word 10i+2..10i+8 and speech 10i..10i+10. That's about as many words as an audiobook has. Now add intro -10..0.
   - Right answer: the same spans and the intro, in about the same time. The intro can't hold words, so its join is called off. No candidate overlaps more than one other, and the ticket on joins asks for a million fragments in seconds.
   - What it did: 0.2 s without the intro, and 109 s with it. With 25,000 words it's 6 s, so it grows with the square. README's "Speed" admits this growth, but only shows it at 8,000 fragments and 1 to 3 seconds.
   - A far neighbor does the same. Word has priority 1, and speech joins speech within the highest Int. Speech -10..0, then 50,000 such words, then 50,000 touching fragments of speech after the last word take 37 s.
2. **A million fragments take 129 seconds to join if they're of many kinds.**
   - Input: 100 kinds, such as speakers, where each joins itself and every other within 1. For each i below 1,000,000, there's a candidate 3i..3i+2 of kind i mod 100, with a random confidence.
   - Right answer: one span in seconds, as the ticket on joins asks. README.md says 1 to 12 seconds, and doesn't say that the number of kinds or rules matters.
   - What it did: one span in 129 s, against 8 s with one kind. With 100,000 fragments of random kinds, it's 0.8 s for 10 kinds, 3.5 s for 100 and 24 s for 500.

### For the owner to decide
The ticket on slivers promises the same fate as before to a candidate that has no sliver, and wouldn't have merged or joined with one. NOTES.md gives two exceptions, and I saw both.

1. **A least length can drop a candidate that touches neither the sliver nor its winner.** Speech has priority 3, music 2 and jingle 1, and speech crossing music trims. The candidates are speech 13..22, music 10..18, jingle 5..12 and name 0..7. The name is kept. Give music a least length of 4, and the jingle survives and drops the name. Someone who redacts names would now miss it. The old fate can't be kept without letting a dropped span knock out another, which SPEC.md forbids.
2. **A least length can join two spans that were apart.** Speech has priority 3 and music 2. Music containing speech trims, a name containing speech nests, and name joins name within 2. The candidates are speech 12..15, music 10..30, and names 5..10 and 12..15. Both names are kept. Give music a least length of 4, and they become name 5..15, with the gap 10..12. Music 15..30 survives, so SPEC.md doesn't force this one.

## 2027-01-07, a second review, at 45b44d7
I looked where the review above didn't. I found no wrong answer and no panic, but two more uses take minutes where seconds would do. The first needs a very large table, and the second an unusual order of confidences. The code hasn't changed, so the two bugs above still stand. Inputs have the same defaults as above.

### What I tried
- On 100,000 random tables, I changed what shouldn't matter, and no answer changed:
  - I named the kinds by records, tuples, lists, optionals and odd Texts.
  - I reversed and repeated the rules, scaled every length by up to 2^55, and moved everything to the lowest Int.
  - I supplied each input twice, beside a distant copy of itself, and inside a stronger or weaker span that holds every kind.
- Four tasks that shared a table all got the same answer, on 1,000 of those tables.
- I tried all 65,536 sets of nesting rules among four kinds, on each pair of spans with one extent. All did as README.md says, circles included.
- I compared today's code with the versions before slivers and before joins, on 2 million candidates and tables that they accept. The explanations and the times are the same, as both tickets ask.
- A program that adds the package and names its kinds by a record passes `stet release`, and runs.
- I timed a million kinds, 2,000 kinds that each hold all later ones, a million candidates beside a nest 10,000 deep, positions that are multiples of 2^43, lengths of every scale, and explaining a candidate with 300,000 losses. None took more than 8 s.

### Bugs
1. **Each call of `settle` is slower the larger the table is, so 50,000 short sentences take 140 seconds instead of 0.1.**
   - Input: 1,000 kinds named by Texts, as a fine-grained tagger has, with rules made by a loop. Any kind containing any kind nests, and any two that cross trim, which is 1,500,500 rules. Build the table once. For each i below 50,000, call `settle` with three candidates: kind0 100i..100i+20, kind1 100i+5..100i+10 and kind2 100i+15..100i+30.
   - Right answer: 150,000 spans in well under a second. `Table` says "Build it once, and settle any number of sequences by it", and README.md says that the time grows with the candidates and their overlaps. There's no shorter way to give every pair of kinds a rule.
   - What it did: 150,000 spans in 139 s, and 142 s on another run. The same candidates take 0.15 s in one call, and the same calls take 0.04 s if the table has only those three kinds. Even a call with no candidates takes 2.5 ms. The 50,000 calls take 0.9 s with 100 kinds, 6 s with 300, and 8 s with 70,000 kinds and no rules.
2. **200,000 fragments of two kinds take 136 seconds to join around their words, in one order of confidences.**
   - Input: word has priority 1. A host or a guest containing a word nests. Host joins host, guest joins guest, and host joins guest, each within 0. For each i below 200,000, there's a word 10i+2..10i+8 and a fragment 10i..10i+10. The fragment is a host if i mod 4 is 0 or 1, and otherwise a guest. Its confidence is i+1 if i is even, and 0 if it's odd.
   - Right answer: one span that holds the words, in seconds. The ticket on joins asks that of a million fragments "with confidences in any order".
   - What it did: 136 s, against 1.4 s with random confidences, and 0.5 s if every fragment is a host. With 100,000 fragments it's 34 s, so it grows with the square. README's "Speed" says that a join looks at all that a span holds if its kind would change, but only shows such growth for joins that are called off. Here none is, unlike in the first review's bug 1.

### For the owner to decide
1. **Settling a result again can drop a span from it.** Speech joins speech within 2. The candidates are speech 0..10 (0.9), beep 10..12 (0.8), speech 12..20 (0.5) and speech 20..30 (0.9). The spans are speech 0..10, beep 10..12 and speech 12..30 (0.9). Supply those three as candidates, and the beep is dropped inside speech 0..30. Each answer follows the rules, but someone who saves the spans and adds to them later would lose the beep, and README.md doesn't warn of it. A second pass lost something in 235 of the 75,000 random tables drawn with join rules. In the 25,000 without, it kept every span.
