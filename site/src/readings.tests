pub fn break_before(box: Size) -> Reading {
  Reading { box, toward_cabinet: :open, toward_button: :continuous }
}

pub fn break_beyond(box: Size) -> Reading {
  Reading { box, toward_cabinet: :continuous, toward_button: :open }
}

pub fn both_ways(box: Size, continuity: Continuity) -> Reading {
  Reading { box, toward_cabinet: continuity, toward_button: continuity }
}

test "a reading clears the side that's continuous" {
  expect suspects(9, []) == Stretch { from: 0, to: 9 }
  expect suspects(9, [break_beyond(3)]) == Stretch { from: 3, to: 9 }
  expect suspects(9, [break_beyond(3), break_before(7)]) == Stretch { from: 3, to: 7 }
  expect find_conflict(9, [break_beyond(3), break_before(4)]) is none
}

test "a reading in cable that's already clear brings nothing back" {
  expect suspects(9, [break_beyond(5), break_beyond(2)]) == Stretch { from: 5, to: 9 }
}

test "open both ways clears nothing, and takes two breaks" {
  readings = [break_beyond(2), both_ways(5, :open)]
  expect suspects(9, readings) == Stretch { from: 2, to: 9 }
  expect find_conflict(9, readings) == some(:open_both_ways(5))
}

test "continuous both ways clears everything, and leaves no break" {
  readings = [both_ways(5, :continuous)]
  expect suspects(9, readings).span_count() == 0
  expect find_conflict(9, readings) == some(:continuous_both_ways(5))
}

test "readings that point away from each other disagree, even at one box" {
  expect find_conflict(9, [break_beyond(6), break_before(2)]) == some(:disagreement(2, 6))
  expect find_conflict(9, [break_before(4), break_beyond(4)]) == some(:disagreement(4, 4))
}
