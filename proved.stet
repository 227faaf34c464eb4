// This file is only here for its proofs. Users can't import it.
import ./core/precedence
import ./overlaps { Candidate, Kind, Rule, Settlement, Table }

// Two lists that hold the same candidates, in any order and with any repeats, give the same forest,
// and give each candidate the same fate.
pub proof fn order_is_ignored(rules: Table<Int>, a: [Candidate<Int>], b: [Candidate<Int>]) {
  require every x in a {
    any y in b { identical(x, y) }
  }

  require every y in b {
    any x in a { identical(x, y) }
  }

  claim if rules.settle(a) returns first and rules.settle(b) returns second {
    identical(first.spans, second.spans) and first.roots == second.roots and every i, x in a {
      every j, y in b {
        if identical(x, y) { first.fates[i] == second.fates[j] }
      }
    }
  }

  if rules.contenders_of(a) returns xs and rules.contenders_of(b) returns ys {
    prove every i, x in a {
      every j, y in b {
        if identical(x, y) { xs[i] == ys[j] }
      }
    }

    precedence.ranking_ignores_order(xs, ys)
  }
}

// A generic function's claims are proved for the types that it's called with.
pub fn settle_ints(
  kinds: [Kind<Int>],
  rules: [Rule<Int>],
  found: [Candidate<Int>],
) -> Settlement<Int> {
  Table.new(kinds, rules).settle(found)
}

pub fn settle_texts(
  kinds: [Kind<Text>],
  rules: [Rule<Text>],
  found: [Candidate<Text>],
) -> Settlement<Text> {
  Table.new(kinds, rules).settle(found)
}
