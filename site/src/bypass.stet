// Decides whether a spare wire can carry the button past the fault.
import ./stretch { Stretch }
import ./survey { Survey }

pub data SpareTest { wire: Text, over: Stretch, is_good: Bool }

// What's known of one spare across the gap.
pub type Condition = good | failed | unproven

pub type Bypass =
  | use_spare(wire: Text)
  | test_spare(wire: Text)
  | list_spares
  // Every spare has failed, but the search isn't over, so a shorter bypass may yet work.
  | find_span_first
  | impossible

// A splice can be made at either end of the cable, and in any box that can be reached.
pub fn can_splice(survey: Survey, point: Size) -> Bool {
  point == 0 or point == survey.span_count() or survey.can_test(point)
}

// The shortest stretch that takes in the fault and can be spliced at both ends.
pub fn gap_around(survey: Survey, fault: Stretch) -> Stretch {
  require fault.from < fault.to <= survey.span_count()
  claim result.from <= fault.from and fault.to <= result.to <= survey.span_count()
  claim can_splice(survey, result.from) and can_splice(survey, result.to)
  claim every box in result.from + 1..=fault.from { not survey.can_test(box) }
  claim every box in fault.to..result.to { not survey.can_test(box) }

  var gap = fault
  while not can_splice(survey, gap.from) { gap.from -= 1 }
  while not can_splice(survey, gap.to) { gap.to += 1 }
  gap
}

// It takes one good test over the whole gap. Two that meet don't add up, since neither of them
// passed through the splice between. A good test isn't trusted if the wire also failed inside it.
pub fn condition(wire: Str, gap: Stretch, tests: [SpareTest]) -> Condition {
  claim (result == :failed) == failed_inside(wire, gap, tests)
  claim (result == :good) == is_trusted(wire, gap, tests)

  if has_failed_within(wire, gap, tests) { return :failed }
  is_proven = tests.any(
    it => it.wire == wire
      and it.is_good
      and it.over.covers(gap)
      and not has_failed_within(wire, it.over, tests)
  )
  if is_proven { :good } else { :unproven }
}

fn has_failed_within(wire: Str, within: Stretch, tests: [SpareTest]) -> Bool {
  tests.any(it => it.wire == wire and not it.is_good and within.covers(it.over))
}

pub fn choose(spares: [Text], gap: Stretch, tests: [SpareTest]) -> Bypass {
  claim if result is :use_spare(wire) { spares.has(wire) and passed_over(wire, gap, tests) }

  // The harm would be to splice into a wire that has ever been seen to fail in the gap.
  claim if result is :use_spare(wire) { not failed_inside(wire, gap, tests) }

  // A spare that passed over the gap, and has never failed, isn't overlooked.
  claim every passed in tests {
    has_never_failed = every it in tests { it.wire != passed.wire or it.is_good }
    if spares.has(passed.wire) and passed.over.covers(gap) and has_never_failed {
      result is :use_spare(_)
    }
  }

  claim (result is :use_spare(_)) == (any wire in spares { is_trusted(wire, gap, tests) })
  claim if result is :use_spare(wire) { is_trusted(wire, gap, tests) }
  claim if result is :test_spare(wire) { spares.has(wire) and not failed_inside(wire, gap, tests) }

  // Of the spares that are equally good, it's the one that's listed first.
  claim every index, other in spares {
    match result {
      :use_spare(wire) => not is_trusted(other, gap, tests) or position(wire, spares) <= index
      :test_spare(wire) => failed_inside(other, gap, tests) or position(wire, spares) <= index
      else => true
    }
  }

  claim (result is :list_spares) == spares.is_empty()
  claim result is not :find_span_first
  claim (result is :impossible) == have_all_failed(spares, gap, tests)

  if spares.is_empty() { return :list_spares }
  for wire in spares {
    if condition(wire, gap, tests) == :good { return :use_spare(wire) }
  }

  for wire in spares {
    if condition(wire, gap, tests) == :unproven { return :test_spare(wire) }
  }

  :impossible
}

pub spec fn position(wire: Str, spares: [Text]) -> Int { spares.find(wire) else spares.size }

spec fn passed_over(wire: Str, gap: Stretch, tests: [SpareTest]) -> Bool {
  any it in tests {
    it.wire == wire and it.is_good and every span in gap.from..gap.to { it.over.has_span(span) }
  }
}

pub spec fn failed_inside(wire: Str, gap: Stretch, tests: [SpareTest]) -> Bool {
  any it in tests {
    it.wire == wire and not it.is_good and gap.from <= it.over.from and it.over.to <= gap.to
  }
}

pub spec fn have_all_failed(spares: [Text], gap: Stretch, tests: [SpareTest]) -> Bool {
  not spares.is_empty() and every wire in spares { failed_inside(wire, gap, tests) }
}

// Whether the wire passed a test over the whole gap, and has no failure inside that test's ends.
pub spec fn is_trusted(wire: Str, gap: Stretch, tests: [SpareTest]) -> Bool {
  any it in tests {
    it.wire == wire
      and it.is_good
      and it.over.from <= gap.from
      and gap.to <= it.over.to
      and not failed_inside(wire, it.over, tests)
  }
}
