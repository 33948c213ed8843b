import ./planner { street }
import ./readings { both_ways, break_before, break_beyond }

type Boxes = List<(u8, u8?)> where it.size <= 14

test "following the requests always ends at the break" (boxes: Boxes, hidden: u8, start: u8) {
  weights: List<Size> = boxes.map(box => Size(box.0)) + [1]
  survey = street(weights, boxes.map(box => box.1.map(minutes => Size(minutes))))
  broken = Int(hidden) % survey.span_count()
  var standing = Int(start) % survey.points.size
  var taken = List<Reading>()
  while next_step(survey, taken, standing) is :test_next(candidates) {
    standing = candidates[0].box
    expect boxes[standing - 1].1 is not none
    expect not taken.any(reading => reading.box == standing)
    taken.push(if broken < standing { break_before(standing) } else { break_beyond(standing) })
  }

  expect next_step(survey, taken, standing) is :found(fault) and fault.has_span(broken)
}

test "an unreachable box leaves the spans on both its sides" {
  survey = street([1, 1, 1, 1], [5, none, 5])
  expect next_step(survey, [break_beyond(1), break_before(3)], 3)
    == :found(Stretch { from: 1, to: 3 })
}

test "a conflict stops the search" {
  survey = street([1, 1, 1, 1], [5, 5, 5])
  expect next_step(survey, [both_ways(2, :open)], 2) == :unexplained(:open_both_ways(2))
}
