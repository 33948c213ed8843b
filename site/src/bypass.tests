import ./planner { street }

const spares: List<Text> = ["orange", "blue"]
const gap = Stretch { from: 3, to: 5 }

fn passed(wire: Str, from: Size, to: Size) -> SpareTest {
  SpareTest { wire, over: Stretch { from, to }, is_good: true }
}

fn failed(wire: Str, from: Size, to: Size) -> SpareTest {
  SpareTest { wire, over: Stretch { from, to }, is_good: false }
}

test "the gap widens past unreachable boxes, as far as the cable's ends" {
  survey = street([1, 1, 1, 1, 1], [none, 5, none, 5])
  expect gap_around(survey, Stretch { from: 4, to: 5 }) == Stretch { from: 4, to: 5 }
  expect gap_around(survey, Stretch { from: 2, to: 3 }) == Stretch { from: 2, to: 4 }
  expect gap_around(survey, Stretch { from: 1, to: 2 }) == Stretch { from: 0, to: 2 }
}

test "a test over the gap, or over more, proves a spare" {
  expect choose(spares, gap, [passed("blue", 3, 5)]) == :use_spare("blue")
  expect choose(spares, gap, [passed("orange", 0, 9)]) == :use_spare("orange")
}

test "tests over parts of the gap don't, even if they meet" {
  expect choose(spares, gap, [passed("orange", 0, 4), passed("orange", 4, 9)])
    == :test_spare("orange")
}

test "each spare is tried in turn until none is left" {
  expect choose(spares, gap, [failed("orange", 3, 5)]) == :test_spare("blue")
  expect choose(spares, gap, [failed("orange", 3, 5), failed("blue", 4, 5)]) == :impossible
  expect choose([], gap, []) == :list_spares
}

test "a failure over more than the gap may lie outside it" {
  expect condition("blue", gap, [failed("blue", 0, 9)]) == :unproven
  expect condition("blue", gap, [failed("blue", 0, 9), passed("blue", 3, 5)]) == :good
}

test "a good test that another contradicts isn't trusted" {
  expect condition("blue", gap, [passed("blue", 0, 9), failed("blue", 7, 8)]) == :unproven
  expect condition("blue", gap, [failed("blue", 3, 5), passed("blue", 3, 5)]) == :failed
}
