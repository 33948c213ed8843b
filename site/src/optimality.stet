// Proves that `least_cost` deserves its name: some way of searching costs that, and none costs
// less.
import ./least_cost { is_on_cable, least_before, least_cost, least_through, visit_time }
import ./planner { Candidate }
import ./search { are_ranked }
import ./stretch { Stretch }
import ./survey { Survey }

// Any way to search: test a box, and go on by the side that the break turns out to be on.
pub spec type Plan = stop | visit(box: Size, if_before: Plan, if_beyond: Plan)

// Whether the plan makes only tests that can be made, and stops only when there's none left.
pub spec fn is_complete(survey: Survey, plan: Plan, from: Size, to: Size) -> Bool {
  require to <= survey.weights.size

  match plan {
    :stop => every box in from + 1..to { survey.points[box].test_seconds is none }
    :visit(box, if_before, if_beyond) => from < box < to
      and survey.points[box].test_seconds is not none
      and is_complete(survey, if_before, from, box)
      and is_complete(survey, if_beyond, box, to)
  }
}

// Each visit costs its time once for every unit of weight that's still suspect when it's made.
pub spec fn plan_cost(survey: Survey, plan: Plan, from: Size, to: Size, standing: Size) -> Int {
  require is_on_cable(survey, from, to, standing) and is_complete(survey, plan, from, to)

  :visit(box, if_before, if_beyond) = plan else return 0
  survey.weights[from..to].sum() * visit_time(survey, standing, box)
    + plan_cost(survey, if_before, from, box, box)
    + plan_cost(survey, if_beyond, box, to, box)
}

// How long she spends following the plan, if the break is in this span.
spec fn search_time(survey: Survey, plan: Plan, standing: Size, broken: Int) -> Int {
  :visit(box, if_before, if_beyond) = plan else return 0
  if max(standing, box) >= survey.points.size { return 0 }
  rest = if broken < box {
    search_time(survey, if_before, box, broken)
  } else {
    search_time(survey, if_beyond, box, broken)
  }

  visit_time(survey, standing, box) + rest
}

// The plan's expected time, multiplied by the stretch's total weight.
pub spec fn weighted_time(survey: Survey, plan: Plan, from: Size, to: Size, standing: Size) -> Int {
  require to <= survey.weights.size

  range_list(from, to).sum(span => survey.weights[span] * search_time(survey, plan, standing, span))
}

// What `Job.step` promises by `are_ranked`: some search that starts at the requested box takes just
// the time that's given for it, and no other search is quicker on average.
pub proof fn no_search_beats_the_request(
  survey: Survey,
  left: Stretch,
  standing: Size,
  candidates: [Candidate],
  other: Plan,
) {
  require is_on_cable(survey, left.from, left.to, standing)
  require are_ranked(survey, left, standing, candidates)
  require is_complete(survey, other, left.from, left.to)

  spec requested = best_through(survey, left.from, left.to, candidates[0].box)
  claim requested is :visit(box, _, _) and box == candidates[0].box
  claim is_complete(survey, requested, left.from, left.to)
  claim candidates[0].cost == weighted_time(survey, requested, left.from, left.to, standing)
  claim candidates[0].cost <= weighted_time(survey, other, left.from, left.to, standing)

  spec first = candidates[0].box
  some_plan_costs_the_least(survey, left.from, first, first, first)
  some_plan_costs_the_least(survey, first, left.to, first, left.to)
  if other is :visit(box, if_before, if_beyond) {
    no_plan_costs_less(survey, if_before, left.from, box, box)
    no_plan_costs_less(survey, if_beyond, box, left.to, box)
  }

  cost_is_weighted_time(survey, requested, left.from, left.to, standing)
  cost_is_weighted_time(survey, other, left.from, left.to, standing)
}

pub proof fn no_plan_costs_less(survey: Survey, plan: Plan, from: Size, to: Size, standing: Size) {
  require is_on_cable(survey, from, to, standing) and is_complete(survey, plan, from, to)
  claim least_cost(survey, from, to, standing) <= plan_cost(survey, plan, from, to, standing)

  is_a_minimum(survey, from, to, standing, to)
  if plan is :visit(box, if_before, if_beyond) {
    no_plan_costs_less(survey, if_before, from, box, box)
    no_plan_costs_less(survey, if_beyond, box, to, box)
  }
}

proof fn is_a_minimum(survey: Survey, from: Size, to: Size, standing: Size, limit: Size) {
  require is_on_cable(survey, from, to, standing) and limit <= to

  spec least = least_before(survey, from, to, standing, limit)
  claim (least is none)
    == (every box in from + 1..limit { survey.points[box].test_seconds is none })
  claim every box in from + 1..limit {
    if survey.points[box].test_seconds is not none {
      (least else 0) <= least_through(survey, from, to, standing, box)
    }
  }

  if limit > from + 1 { is_a_minimum(survey, from, to, standing, limit - 1) }
}

// The plans whose costs `least_before` and `least_through` give.
spec fn best_before(survey: Survey, from: Size, to: Size, standing: Size, limit: Size) -> Plan {
  require is_on_cable(survey, from, to, standing) and limit <= to
  decreases (to - from, limit)

  if limit <= from + 1 { return :stop }
  box = limit - 1
  is_best = survey.points[box].test_seconds is not none
    and least_before(survey, from, to, standing, limit)
      == least_through(survey, from, to, standing, box)
  if is_best {
    best_through(survey, from, to, box)
  } else {
    best_before(survey, from, to, standing, box)
  }
}

spec fn best_through(survey: Survey, from: Size, to: Size, box: Size) -> Plan {
  require from < box < to <= survey.weights.size
  decreases (to - from, 0)

  :visit(box, best_before(survey, from, box, box, box), best_before(survey, box, to, box, to))
}

proof fn some_plan_costs_the_least(
  survey: Survey,
  from: Size,
  to: Size,
  standing: Size,
  limit: Size,
) {
  require is_on_cable(survey, from, to, standing) and limit <= to
  decreases (to - from, limit)

  spec least = least_before(survey, from, to, standing, limit)
  spec plan = best_before(survey, from, to, standing, limit)
  claim if least is none { plan is :stop }
  claim if least is not none or limit == to {
    is_complete(survey, plan, from, to)
      and plan_cost(survey, plan, from, to, standing) == (least else 0)
  }

  is_a_minimum(survey, from, to, standing, limit)
  if limit > from + 1 {
    box = limit - 1
    some_plan_costs_the_least(survey, from, to, standing, box)
    some_plan_costs_the_least(survey, from, box, box, box)
    some_plan_costs_the_least(survey, box, to, box, to)
  }
}

proof fn cost_is_weighted_time(survey: Survey, plan: Plan, from: Size, to: Size, standing: Size) {
  require is_on_cable(survey, from, to, standing) and is_complete(survey, plan, from, to)
  claim plan_cost(survey, plan, from, to, standing)
    == weighted_time(survey, plan, from, to, standing)

  first_visit_is_shared(survey, plan, from, to, standing)
  if plan is :visit(box, if_before, if_beyond) {
    cost_is_weighted_time(survey, if_before, from, box, box)
    cost_is_weighted_time(survey, if_beyond, box, to, box)
  }
}

// Wherever the break is, its search is the first visit and then that of its own side.
proof fn first_visit_is_shared(survey: Survey, plan: Plan, from: Size, to: Size, standing: Size) {
  require from <= to <= survey.weights.size and standing <= survey.weights.size
  decreases to - from

  spec whole = weighted_time(survey, plan, from, to, standing)
  claim if plan is :stop { whole == 0 }
  claim if plan is :visit(box, if_before, if_beyond) and from <= box <= survey.weights.size {
    whole
      == survey.weights[from..to].sum() * visit_time(survey, standing, box)
        + weighted_time(survey, if_before, from, min(to, box), box)
        + weighted_time(survey, if_beyond, box, max(to, box), box)
  }

  if from < to { first_visit_is_shared(survey, plan, from, to - 1, standing) }
}
