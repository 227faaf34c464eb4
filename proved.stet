// This file is only here for its proofs. Users can't import it.
import ./core/precedence
import ./core/tournament
import ./overlaps { Candidate, Fate, Kind, Outcome, Rule, Settlement, Table }

// Two lists that hold the same candidates, in any order and with any repeats, give the same forest,
// and give each candidate the same fate.
pub proof fn order_is_ignored(rules: Table<Int>, a: [Candidate<Int>], b: [Candidate<Int>]) {
  require every x in a {
    any y in b { identical(x, y) }
  }

  require every y in b {
    any x in a { identical(x, y) }
  }

  claim if rules.settle(a) returns first and rules.settle(b) returns second {
    identical(first.spans, second.spans) and first.roots == second.roots and every i, x in a {
      every j, y in b {
        if identical(x, y) { first.fates[i] == second.fates[j] }
      }
    }
  }

  if rules.contenders_of(a) returns xs and rules.contenders_of(b) returns ys {
    prove every i, x in a {
      every j, y in b {
        if identical(x, y) { xs[i] == ys[j] }
      }
    }

    precedence.ranking_ignores_order(xs, ys)
  }
}

// Leave out any of the candidates that were dropped, and the forest and the other fates are the
// same.
pub proof fn dropped_candidates_change_nothing(
  rules: Table<Int>,
  all: [Candidate<Int>],
  fewer: [Candidate<Int>],
) {
  require every y in fewer {
    any x in all { identical(x, y) }
  }

  claim if rules.settle(all) returns first
      and rules.settle(fewer) returns second
      and lacks_only_dropped(all, first.fates, fewer) {
    identical(first.spans, second.spans) and first.roots == second.roots and every i, x in all {
      every j, y in fewer {
        if identical(x, y) { first.fates[i] == second.fates[j] }
      }
    }
  }

  if rules.contenders_of(all) returns xs and rules.contenders_of(fewer) returns ys {
    prove every i, x in all {
      every j, y in fewer {
        if identical(x, y) { xs[i] == ys[j] }
      }
    }

    if precedence.ranked(xs) returns a
        and precedence.ranked(ys) returns b
        and tournament.run(rules.rulebook, a) returns one
        and tournament.run(rules.rulebook, b) returns two
        and rules.settle(all) returns first
        and lacks_only_dropped(all, first.fates, fewer) {
      prove every i, x in xs { ys.has(x) or first.fates[i].outcome == :dropped }
      prove every each in a {
        b.has(each) or one.fates.get(each)?.outcome == Outcome.dropped
      }

      tournament.dropped_contenders_change_nothing(rules.rulebook, a, b)

      // The forest is made from just the survivors and their gaps.
      prove one.survivors == two.survivors and one.gaps == two.gaps

      // A candidate's fate is just its contender's, with the kinds named.
      prove every y in ys { one.fates.get(y) == two.fates.get(y) }
    }
  }
}

spec fn lacks_only_dropped(
  all: [Candidate<Int>],
  fates: [Fate<Int>],
  fewer: [Candidate<Int>],
) -> Bool {
  every at, x in all {
    fates.get(at)?.outcome == Outcome.dropped or any y in fewer { identical(x, y) }
  }
}

// A generic function's claims are proved for the types that it's called with.
pub fn settle_ints(
  kinds: [Kind<Int>],
  rules: [Rule<Int>],
  found: [Candidate<Int>],
) -> Settlement<Int> {
  Table.new(kinds, rules).settle(found)
}

pub fn settle_texts(
  kinds: [Kind<Text>],
  rules: [Rule<Text>],
  found: [Candidate<Text>],
) -> Settlement<Text> {
  Table.new(kinds, rules).settle(found)
}
