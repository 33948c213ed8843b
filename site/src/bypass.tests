import ./planner { street }

const spares: List<Text> = ["orange", "blue"]
const ends = Stretch { from: 3, to: 5 }

fn passed(wire: Str, from: Size, to: Size) -> SpareTest {
  SpareTest { wire, over: Stretch { from, to }, is_good: true }
}

fn failed(wire: Str, from: Size, to: Size) -> SpareTest {
  SpareTest { wire, over: Stretch { from, to }, is_good: false }
}

test "the gap widens past unreachable boxes, as far as the cable's ends" {
  survey = street([1, 1, 1, 1, 1], [none, 5, none, 5])
  expect gap_around(survey, Stretch { from: 4, to: 5 }) == Stretch { from: 4, to: 5 }
  expect gap_around(survey, Stretch { from: 2, to: 3 }) == Stretch { from: 2, to: 4 }
  expect gap_around(survey, Stretch { from: 1, to: 2 }) == Stretch { from: 0, to: 2 }
}

test "a test between the ends, or over more, proves a spare" {
  expect choose(spares, ends, [passed("blue", 3, 5)]) == Choice { wire: "blue", is_proven: true }
  expect choose(spares, ends, [passed("orange", 0, 9)])
    == Choice { wire: "orange", is_proven: true }
}

test "tests over parts of the way don't, even if they meet" {
  expect choose(spares, ends, [passed("orange", 0, 4), passed("orange", 4, 9)])
    == Choice { wire: "orange", is_proven: false }
}

test "each spare is tried in turn until none is left" {
  expect choose(spares, ends, [failed("orange", 3, 5)]) == Choice { wire: "blue", is_proven: false }
  expect choose(spares, ends, [failed("orange", 3, 5), failed("blue", 4, 5)]) is none
  expect choose([], ends, []) is none
}

test "a failure that runs past the ends may lie outside them" {
  expect condition("blue", ends, [failed("blue", 0, 9)]) == :unproven
  expect condition("blue", ends, [failed("blue", 0, 9), passed("blue", 3, 5)]) == :good
}

test "a good test that another contradicts isn't trusted" {
  expect condition("blue", ends, [passed("blue", 0, 9), failed("blue", 7, 8)]) == :unproven
  expect condition("blue", ends, [failed("blue", 3, 5), passed("blue", 3, 5)]) == :failed
}
