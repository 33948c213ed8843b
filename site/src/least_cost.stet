// What the planner has to work out, written the slow and plain way. None of this is built.
//
// A search's cost is the sum, over the suspect spans, of the span's weight times the seconds that
// the search takes if the break is there. Dividing it by the total weight gives the expected time,
// so the cheapest search is the quickest on average, and costs compare exactly as whole numbers.
import ./survey { Survey }

pub spec fn is_on_cable(survey: Survey, from: Size, to: Size, standing: Size) -> Bool {
  from < to <= survey.weights.size and standing <= survey.weights.size
}

pub spec fn walk_time(survey: Survey, standing: Size, box: Size) -> Int {
  require standing < survey.points.size and box < survey.points.size

  (here, there) = (survey.points[standing], survey.points[box])
  walk = there.seconds_from_cabinet - here.seconds_from_cabinet
  max(walk, -walk)
}

pub spec fn visit_time(survey: Survey, standing: Size, box: Size) -> Int {
  require standing < survey.points.size and box < survey.points.size

  walk_time(survey, standing, box) + (survey.points[box].test_seconds else 0)
}

// The cost of the best search of a stretch. It's 0 if there's no box inside that can be tested.
pub spec fn least_cost(survey: Survey, from: Size, to: Size, standing: Size) -> Int {
  require is_on_cable(survey, from, to, standing)
  decreases (to - from, to + 1)

  least_before(survey, from, to, standing, to) else 0
}

// The cost of the best search whose first test is at a box before `limit`.
pub spec fn least_before(
  survey: Survey,
  from: Size,
  to: Size,
  standing: Size,
  limit: Size,
) -> Int? {
  require is_on_cable(survey, from, to, standing) and limit <= to
  decreases (to - from, limit)

  if limit <= from + 1 { return none }
  box = limit - 1
  earlier = least_before(survey, from, to, standing, box)
  if survey.points[box].test_seconds is none { return earlier }
  cost = least_through(survey, from, to, standing, box)
  min(earlier else cost, cost)
}

// The cost of the best search whose first test is at `box`.
pub spec fn least_through(survey: Survey, from: Size, to: Size, standing: Size, box: Size) -> Int {
  require is_on_cable(survey, from, to, standing) and from < box < to
  decreases (to - from, 0)

  survey.weights[from..to].sum() * visit_time(survey, standing, box)
    + least_cost(survey, from, box, box)
    + least_cost(survey, box, to, box)
}
