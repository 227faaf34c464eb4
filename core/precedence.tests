import ./extent { Extent }

fn contender(priority: Int, confidence: F64, start: Int, end: Int, kind: Size) -> Contender {
  score = Score.of(confidence) else panic("the test's confidence is NaN")
  Contender { region: Region { extent: Extent { start, end }, kind }, priority, score }
}

test "precedence goes by priority, confidence, length, start and then kind" {
  strongest_first = [
    contender(Int.max_value(), 0.1, 9, 10, 1),
    contender(0, 0.9, 9, 10, 1),
    contender(0, 0.5, 5, 10, 1),
    contender(0, 0.5, 2, 4, 1),
    contender(0, 0.5, 3, 5, 0),
    contender(0, 0.5, 3, 5, 1),
    contender(Int.min_value(), 1.0, Int.min_value(), Int.max_value(), 0),
  ]

  expect ranked(strongest_first.reversed()) == strongest_first
}

test "equal contenders count as one" {
  twin = contender(0, 0.0, 0, 5, 0)
  other = contender(0, 0.0, 1, 6, 0)
  expect ranked([twin, other, contender(0, -0.0, 0, 5, 0)]) == [twin, other]
}

test "scores sort as their confidences do, and give them back" (a: F64, b: F64) {
  expect (Score.of(a) is none) == a.is_nan()
  if Score.of(a) is some(first) and Score.of(b) is some(second) {
    expect (first.bits < second.bits) == (a < b)
    expect first.confidence() == a
  }
}
