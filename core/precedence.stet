// The order in which candidates are settled. It depends only on what they are, and not on where
// they stood in the input.
import ./rulebook { Region }

const sign_bit: u64 = 1 << 63

// A confidence as an integer that sorts as it does. Unlike a float, it can be part of a key.
pub data Score { bits: u64 }

// Returns none for NaN, which has no place in any order.
pub fn Score.of(confidence: F64) -> Score? {
  if confidence.is_nan() { return none }
  if confidence == 0.0 { return Score { bits: sign_bit } }  // This includes -0.0.

  // A positive float's bits already sort as it does, and only have to go above the negative ones.
  // A negative one's sort backward, so `~` reverses them.
  bits = confidence.bits()
  Score { bits: if bits < sign_bit { bits | sign_bit } else { ~bits } }
}

pub fn Score.confidence(self) -> F64 {
  F64.from_bits(if @bits >= sign_bit { @bits ^ sign_bit } else { ~@bits })
}

// A candidate that has been checked against the table.
pub data Contender { region: Region, priority: Int, score: Score }

// The stronger contender has the lower key. Only equal contenders have equal keys. `~` puts the
// higher priority, score and length first. It reverses their order as `-` would, but can't
// overflow.
pub fn Contender.key(self) -> (Int, u64, u64, Int, Int) {
  (~@priority, ~@score.bits, ~@region.extent.length(), @region.extent.start, @region.kind)
}

// Returns the contenders from the strongest to the weakest. Equal ones count as one, since only
// their order in the input could choose between them.
pub fn ranked(contenders: [Contender]) -> List<Contender> {
  claim every each in result { contenders.has(each) }
  claim every each in contenders { result.has(each) }
  claim is_ranked(result)

  var order = contenders.sorted_by(contender => contender.key())
  order.dedup()
  order
}

pub spec fn Contender.beats(self, other: Contender) -> Bool { @key() < other.key() }

pub spec fn is_ranked(contenders: [Contender]) -> Bool {
  contenders.strictly_sorted((a, b) => a.key() < b.key())
}

pub proof fn ranking_ignores_order(a: [Contender], b: [Contender]) {
  require every each in a { b.has(each) }
  require every each in b { a.has(each) }
  claim if ranked(a) returns first and ranked(b) returns second { first == second }

  if ranked(a) returns first and ranked(b) returns second {
    same_members_sorted(first, second, (x, y) => x.key() < y.key())
  }
}

pub proof fn scores_sort_as_confidences(a: F64, b: F64) {
  claim if Score.of(a) is some(x) and Score.of(b) is some(y) {
    (x.bits < y.bits) == (a < b) and (x.bits == y.bits) == (a == b)
  }
}

pub proof fn score_gives_back(confidence: F64) {
  claim if Score.of(confidence) is some(score) { score.confidence() == confidence }
}
