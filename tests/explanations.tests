// Reads explanations as a user would, and checks what they say against the table and the input.
import overlaps { Action, Candidate, Overlap }
import ./worlds { World, worlds_of_each_sort }

data Stretch { start: Int, end: Int }
data Named { kind: Int, stretch: Stretch }

// Reads "3..8", and ignores a comma after it.
fn read_stretch(word: Str) -> Stretch? {
  (start, end) = word.trim_suffix(",").cut_text("..")
  Stretch { start: try start.to_int(), end: try (try end).to_int() }
}

// Reads the span that's named just after these words, as in "to 2 3..8".
fn named_after(clause: Str, words: Str) -> Named? {
  (_, rest) = clause.cut_text(words)
  [kind, stretch, ..] = (try rest).words().list() else return none
  Named { kind: try kind.to_int(), stretch: try read_stretch(stretch) }
}

fn how_it_lies(a: Stretch, b: Stretch) -> Overlap? {
  if a.end <= b.start or b.end <= a.start { return none }
  if a == b { return :same }
  if b.start <= a.start and a.end <= b.end { return :inside }
  if a.start <= b.start and b.end <= a.end { :around } else { :crosses }
}

table words_for(overlap: Overlap) -> Str {
  :crosses => "which it crossed"
  :inside  => "which it was inside"
  :around  => "which it contained"
  :same    => "whose extent it shared"
}

fn actions_for(world: World, loser: Int, overlap: Overlap, winner: Int) -> List<Action> {
  crosses = Action.all.filter(action => {
    world.rules.has(:crossing(loser, winner, action))
      or world.rules.has(:crossing(winner, loser, action))
  })

  holds = Action.all.filter(action => world.rules.has(:containing(loser, winner, action)))
  is_held = Action.all.filter(action => world.rules.has(:containing(winner, loser, action)))
  ways: List<List<Action>> = match overlap {
    :crosses => [crosses]
    :inside => [is_held]
    :around => [holds]
    :same => [holds, is_held]
  }

  joins = world.greatest_gap(loser, winner) is not none
  ways.flat_map(actions => if actions.is_empty() and joins { [Action.merge] } else { actions })
}

// A clause is like "lost 3..8 to 2 0..5, which it crossed (the table says to drop)".
fn expect_true_clause(world: World, loser: Candidate<Int>, clause: Str) {
  lost = clause.words().filter_map(read_stretch)[0]
  winner = named_after(clause, " to ") else panic("no winner is named")
  overlap = Overlap.all.first_where(each => clause.contains(words_for(each)))
    else panic("no overlap is given")

  is_sliver = clause.ends_with("too short to keep)")
  if is_sliver or clause.ends_with("(the table says to trim)") {
    if is_sliver {
      expect lost.end - lost.start < world.kinds[loser.kind].least_length
      expect lost.end == winner.stretch.start or lost.start == winner.stretch.end
    } else {
      expect how_it_lies(lost, winner.stretch) is :inside | :same
    }

    // The overlap is that of the piece which was trimmed.
    expect any start in loser.start..=lost.start {
      any end in lost.end..=loser.end {
        how_it_lies(Stretch { start, end }, winner.stretch) == overlap
      }
    }
  } else {
    expect how_it_lies(lost, winner.stretch) == overlap
  }

  actions = actions_for(world, loser.kind, overlap, winner.kind)
  if clause.contains("the table has no rule") {
    expect actions.is_empty()
  } else {
    expect actions.any(action => clause.contains("the table says to {action}"))
  }
}

test "what an explanation says of a winner and of the table is true" {
  for world in worlds_of_each_sort(2_000) {
    settled = world.settled()
    for at, candidate in world.candidates {
      (_, clauses) = settled.explain(at).cut_text(": ")
      if clauses is none { expect settled.fates[at].losses.is_empty() }
      if clauses is some(text) {
        for clause in text.split_text("; ") { expect_true_clause(world, candidate, clause) }
      }
    }
  }
}

test "a dropped candidate's explanation names only spans that the stronger candidates leave" {
  for world in worlds_of_each_sort(500) {
    settled = world.settled()
    for at, candidate in world.candidates {
      if settled.fates[at].outcome != :dropped { continue }
      stronger = world.candidates.filter(each => world.rank(each) < world.rank(candidate))
      standing = World { ..world, candidates: stronger }.settled().spans.map(span => {
        Named { kind: span.kind, stretch: Stretch { start: span.start, end: span.end } }
      })

      for clause in settled.explain(at).split_text("; ") {
        expect named_after(clause, " to ") is some(winner) and standing.has(winner)
        if named_after(clause, "merge, but ") is some(blocker) { expect standing.has(blocker) }
      }
    }
  }
}
