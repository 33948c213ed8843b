// Proves that `least_cost` deserves its name: no way of searching costs less.
import ./least_cost { is_on_cable, least_before, least_cost, least_through, visit_time }
import ./survey { Survey }

// Any way to search: test a box, and go on by the side that the break turns out to be on.
pub spec type Plan = stop | visit(box: Size, if_before: Plan, if_beyond: Plan)

// Whether the plan makes only tests that can be made, and stops only when there's none left.
pub spec fn is_complete(survey: Survey, plan: Plan, from: Size, to: Size) -> Bool {
  require to <= survey.weights.size

  match plan {
    :stop => every box in from + 1..to { survey.points[box].test_seconds is none }
    :visit(box, if_before, if_beyond) => from < box < to
      and survey.points[box].test_seconds is not none
      and is_complete(survey, if_before, from, box)
      and is_complete(survey, if_beyond, box, to)
  }
}

// Each visit costs its time once for every unit of weight that's still suspect when it's made.
pub spec fn plan_cost(survey: Survey, plan: Plan, from: Size, to: Size, standing: Size) -> Int {
  require is_on_cable(survey, from, to, standing) and is_complete(survey, plan, from, to)

  :visit(box, if_before, if_beyond) = plan else return 0
  survey.weights[from..to].sum() * visit_time(survey, standing, box)
    + plan_cost(survey, if_before, from, box, box)
    + plan_cost(survey, if_beyond, box, to, box)
}

pub proof fn no_plan_costs_less(survey: Survey, plan: Plan, from: Size, to: Size, standing: Size) {
  require is_on_cable(survey, from, to, standing) and is_complete(survey, plan, from, to)
  claim least_cost(survey, from, to, standing) <= plan_cost(survey, plan, from, to, standing)

  is_a_minimum(survey, from, to, standing, to)
  if plan is :visit(box, if_before, if_beyond) {
    no_plan_costs_less(survey, if_before, from, box, box)
    no_plan_costs_less(survey, if_beyond, box, to, box)
  }
}

proof fn is_a_minimum(survey: Survey, from: Size, to: Size, standing: Size, limit: Size) {
  require is_on_cable(survey, from, to, standing) and limit <= to

  spec least = least_before(survey, from, to, standing, limit)
  claim (least is none)
    == (every box in from + 1..limit { survey.points[box].test_seconds is none })
  claim every box in from + 1..limit {
    if survey.points[box].test_seconds is not none {
      (least else 0) <= least_through(survey, from, to, standing, box)
    }
  }

  if limit > from + 1 { is_a_minimum(survey, from, to, standing, limit - 1) }
}
