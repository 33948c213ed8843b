// Decides what the page asks for next, from the readings so far.
import ./least_cost { least_through, walk_time }
import ./planner { Candidate }
import ./readings { Conflict, Reading, explains, find_conflict, suspects, was_measured }
import ./stretch { Stretch }
import ./survey { Survey }

pub type Step =
  // The first candidate is the box to request.
  | test_next(candidates: List<Candidate>)
  // This is one span, unless the boxes that would divide it are unreachable.
  | found(fault: Stretch)
  | unexplained(conflict: Conflict)

pub fn next_step(survey: Survey, readings: [Reading], standing: Size) -> Step {
  require standing <= survey.span_count()
  require readings.all(reading => 0 < reading.box < survey.span_count())
  spec span_count = survey.span_count()
  claim (result is :unexplained(_)) == not (any span in 0..span_count { explains(span, readings) })
  claim if result is :test_next(candidates) {
    are_ranked(survey, suspects(span_count, readings), standing, candidates)
  }

  claim if result is :found(fault) { is_final_answer(survey, readings, fault) }
  claim if result is :unexplained(conflict) { was_measured(conflict, readings) }

  if find_conflict(survey.span_count(), readings) is some(conflict) {
    return :unexplained(conflict)
  }

  left = suspects(survey.span_count(), readings)
  candidates = planner.rank(survey, left, standing)
  if candidates.is_empty() { :found(left) } else { :test_next(candidates) }
}

// The candidates are just the boxes that can be reached and would clear something, each with its
// true cost. No box is better than the first, and none that's as good is nearer.
pub spec fn are_ranked(
  survey: Survey,
  left: Stretch,
  standing: Size,
  candidates: [Candidate],
) -> Bool {
  require left.to <= survey.weights.size and standing <= survey.weights.size

  candidates.size > 0
    and (every it in candidates { left.from < it.box < left.to and survey.can_test(it.box) })
    and (every it in candidates {
      it.cost == least_through(survey, left.from, left.to, standing, it.box)
    })
    and (every it in candidates {
      if it.cost == candidates[0].cost {
        walk_time(survey, standing, candidates[0].box) <= walk_time(survey, standing, it.box)
      }
    })
    and every other in left.from + 1..left.to {
      if survey.can_test(other) {
        (any it in candidates { it.box == other })
          and least_through(survey, left.from, left.to, standing, candidates[0].box)
            <= least_through(survey, left.from, left.to, standing, other)
      }
    }
}

// The fault has just the spans that fit the readings, and no box that can be reached divides it.
pub spec fn is_final_answer(survey: Survey, readings: [Reading], fault: Stretch) -> Bool {
  fault.from < fault.to <= survey.weights.size
    and (every span in 0..survey.weights.size { fault.has_span(span) == explains(span, readings) })
    and every box in fault.from + 1..fault.to { not survey.can_test(box) }
}
