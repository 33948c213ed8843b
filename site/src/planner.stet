// Ranks the boxes that could be tested next, by the expected time of the whole remaining search.
import ./least_cost { is_on_cable, least_before, least_cost, least_through, walk_time }
import ./stretch { Stretch }
import ./survey { Survey }

// `cost` is that of testing this box next and then searching as well as can be.
pub data Candidate { box: Size, cost: Int }

// A stretch that's left to search, and the point that the technician sets out from.
data Position { from: Size, to: Size, standing: Size }

// Many orders of tests lead to the same position, so each one's cost is worked out once.
type Planner { survey: Survey, known: Map<Position, Int> = Map() }
  claim every at, cost in @known {
    is_on_cable(@survey, at.from, at.to, at.standing)
      and cost == least_cost(@survey, at.from, at.to, at.standing)
  }

fn Planner.best_cost(edit self, at: Position) -> Int {
  proved require is_on_cable(@survey, at.from, at.to, at.standing)
  claim identical(@survey, old @survey)
  claim result == least_cost(@survey, at.from, at.to, at.standing)

  if @known.get(at) is some(cost) { return cost }
  var best: Int? = none
  for box in at.from + 1..at.to {
    invariant best == least_before(@survey, at.from, at.to, at.standing, box)

    if not @survey.can_test(box) { continue }
    cost = @cost_through(at, box)
    best = min(best else cost, cost)
  }

  @known[at] = best else 0
  best else 0
}

fn Planner.cost_through(edit self, at: Position, box: Size) -> Int {
  proved require is_on_cable(@survey, at.from, at.to, at.standing) and at.from < box < at.to
  claim identical(@survey, old @survey)
  claim result == least_through(@survey, at.from, at.to, at.standing, box)

  visit = @survey.weight(at.from, at.to) * @survey.visit_seconds(at.standing, box)
  if_before = @best_cost(Position { from: at.from, to: box, standing: box })
  if_beyond = @best_cost(Position { from: box, to: at.to, standing: box })
  visit + if_before + if_beyond
}

// Every box that would narrow the search, best first. Of two that tie, the nearer comes first.
pub fn rank(survey: Survey, suspects: Stretch, standing: Size) -> List<Candidate> {
  proved require is_on_cable(survey, suspects.from, suspects.to, standing)
  claim every it in result {
    suspects.from < it.box < suspects.to
      and survey.can_test(it.box)
      and it.cost == least_through(survey, suspects.from, suspects.to, standing, it.box)
  }

  claim every box in suspects.from + 1..suspects.to {
    if survey.can_test(box) {
      any it in result { it.box == box }
    }
  }

  claim every it in result { result[0].cost <= it.cost }
  claim every it in result {
    if it.cost == result[0].cost {
      walk_time(survey, standing, result[0].box) <= walk_time(survey, standing, it.box)
    }
  }

  var planner = Planner { survey }
  var candidates = List<Candidate>()
  at = Position { from: suspects.from, to: suspects.to, standing }
  for box in suspects.from + 1..suspects.to {
    if survey.can_test(box) {
      candidates.push(Candidate { box, cost: planner.cost_through(at, box) })
    }
  }

  candidates.sort_by(it => (it.cost, survey.walk_seconds(standing, it.box)))
  candidates
}
