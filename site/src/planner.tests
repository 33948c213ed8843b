import ./survey { Point }

// Each span takes a minute to walk, and `minutes` has each box's time to test.
pub fn street(weights: List<Size>, minutes: List<Size?>) -> Survey {
  points = List.filled_by(weights.size + 1, point => Point {
    seconds_from_cabinet: point * 60,
    test_seconds: if 0 < point < weights.size {
      minutes[point - 1].map(it => it * 60)
    } else {
      none
    },
  })

  Survey { points, weights }
}

fn order(survey: Survey, standing: Size) -> List<Size> {
  rank(survey, Stretch { from: 0, to: survey.span_count() }, standing).map(it => it.box)
}

test "the costs of a small cable, worked by hand" {
  survey = street([1, 1, 2], [5, 5])

  // Box 2 takes 7 minutes, and half the time box 1 takes 6 more: 4 × 7 + 2 × 6 = 40.
  // Box 1 takes 6 minutes, and three times in four box 2 takes 6 more: 4 × 6 + 3 × 6 = 42.
  expect rank(survey, Stretch { from: 0, to: 3 }, 0)
    == [Candidate { box: 2, cost: 40 * 60 }, Candidate { box: 1, cost: 42 * 60 }]
}

test "the middle box is best, until a lane closure or a likely span outweighs it" {
  expect order(street([1, 1, 1, 1], [9, 9, 9]), 0)[0] == 2
  expect order(street([1, 1, 1, 1], [9, 40, 9]), 0) == [1, 3, 2]
  expect order(street([1, 1, 1, 20], [9, 9, 9]), 0)[0] == 3
}

test "where she stands changes the choice" {
  expect order(street([1, 1, 1], [5, 5]), 0) == [1, 2]
  expect order(street([1, 1, 1], [5, 5]), 3) == [2, 1]
}

test "an unreachable box isn't a candidate" {
  expect order(street([1, 1, 1, 1], [9, none, 9]), 0) == [1, 3]
  expect order(street([1, 1], [none]), 0).is_empty()
  expect order(street([1], []), 0).is_empty()
}

// Tries every way to search, and gives each one's seconds to find a break in each span.
fn every_search(survey: Survey, from: Size, to: Size, standing: Size) -> List<List<Int>> {
  var searches = List<List<Int>>()
  for box in from + 1..to {
    work = survey.points[box].test_seconds else continue
    walk = survey.points[box].seconds_from_cabinet - survey.points[standing].seconds_from_cabinet
    for before in every_search(survey, from, box, box) {
      for beyond in every_search(survey, box, to, box) {
        searches.push((before + beyond).map(rest => walk.abs() + work + rest))
      }
    }
  }

  if searches.is_empty() { [List.filled(to - from, 0)] } else { searches }
}

data Leg { weight: u8, walk: u8, work: u8? }
type Legs = List<Leg> where 1 <= it.size <= 7

test "the best cost is the least of every possible search" (legs: Legs, start: u8) {
  var points: List<Point> = [Point { seconds_from_cabinet: 0, test_seconds: none }]
  for i, leg in legs {
    seconds_from_cabinet = points[i].seconds_from_cabinet + leg.walk
    points.push(Point { seconds_from_cabinet, test_seconds: leg.work.map(it => Size(it)) })
  }

  survey = Survey { points, weights: legs.map(leg => Size(leg.weight)) }
  standing = Int(start) % (legs.size + 1)
  costs = every_search(survey, 0, legs.size, standing)
    .map(times => List.filled_by(legs.size, span => times[span] * legs[span].weight).sum())
  ranked = rank(survey, Stretch { from: 0, to: legs.size }, standing)
  expect costs.min() == (ranked.first()?.cost else 0)
}
