// Decides whether a spare wire can carry the button past the fault.
import ./stretch { Stretch }
import ./survey { Survey }

pub data SpareTest { wire: Text, over: Stretch, is_good: Bool }

// What's known of one spare between two ends.
pub type Condition = good | failed | unproven

// A spare that isn't ruled out between two ends.
pub data Choice { wire: Text, is_proven: Bool }

// A splice can be made at either end of the cable, and in any box that can be reached.
pub fn can_splice(survey: Survey, point: Size) -> Bool {
  point == 0 or point == survey.span_count() or survey.can_test(point)
}

// The shortest stretch that takes in the fault and can be spliced at both ends.
pub fn gap_around(survey: Survey, fault: Stretch) -> Stretch {
  require fault.from < fault.to <= survey.span_count()
  claim result.from <= fault.from and fault.to <= result.to <= survey.span_count()
  claim can_splice(survey, result.from) and can_splice(survey, result.to)
  claim every box in result.from + 1..=fault.from { not survey.can_test(box) }
  claim every box in fault.to..result.to { not survey.can_test(box) }

  var gap = fault
  while not can_splice(survey, gap.from) { gap.from -= 1 }
  while not can_splice(survey, gap.to) { gap.to += 1 }
  gap
}

// It takes one good test that covers both ends. Two that meet don't add up, since neither of them
// passed through the splice between. A good test isn't trusted if the wire also failed inside it.
pub fn condition(wire: Str, ends: Stretch, tests: [SpareTest]) -> Condition {
  claim (result == :failed) == failed_inside(wire, ends, tests)
  claim (result == :good) == is_trusted(wire, ends, tests)

  if has_failed_within(wire, ends, tests) { return :failed }
  is_proven = tests.any(
    it => it.wire == wire
      and it.is_good
      and it.over.covers(ends)
      and not has_failed_within(wire, it.over, tests)
  )
  if is_proven { :good } else { :unproven }
}

fn has_failed_within(wire: Str, within: Stretch, tests: [SpareTest]) -> Bool {
  tests.any(it => it.wire == wire and not it.is_good and within.covers(it.over))
}

// The best spare between these ends, or none if no listed spare is left to try.
pub fn choose(spares: [Text], ends: Stretch, tests: [SpareTest]) -> Choice? {
  claim (result is none) == (every wire in spares { failed_inside(wire, ends, tests) })
  claim if result is some(it) {
    spares.has(it.wire) and not failed_inside(it.wire, ends, tests)
  }

  claim if result is some(it) { it.is_proven == is_trusted(it.wire, ends, tests) }
  claim (result?.is_proven else false) == (any wire in spares { is_trusted(wire, ends, tests) })

  // Of the spares that are equally good, it's the one that's listed first.
  claim if result is some(it) {
    every index, other in spares {
      is_as_good = if it.is_proven {
        is_trusted(other, ends, tests)
      } else {
        not failed_inside(other, ends, tests)
      }

      if is_as_good { position(it.wire, spares) <= index }
    }
  }

  for wire in spares {
    if condition(wire, ends, tests) == :good { return Choice { wire, is_proven: true } }
  }

  for wire in spares {
    if condition(wire, ends, tests) == :unproven { return Choice { wire, is_proven: false } }
  }

  none
}

pub spec fn position(wire: Str, spares: [Text]) -> Int { spares.find(wire) else spares.size }

pub spec fn failed_inside(wire: Str, ends: Stretch, tests: [SpareTest]) -> Bool {
  any it in tests {
    it.wire == wire and not it.is_good and ends.from <= it.over.from and it.over.to <= ends.to
  }
}

pub spec fn have_all_failed(spares: [Text], ends: Stretch, tests: [SpareTest]) -> Bool {
  not spares.is_empty() and every wire in spares { failed_inside(wire, ends, tests) }
}

// Whether the wire passed a test that covers both ends, and has no failure inside that test's ends.
pub spec fn is_trusted(wire: Str, ends: Stretch, tests: [SpareTest]) -> Bool {
  any it in tests {
    it.wire == wire
      and it.is_good
      and it.over.from <= ends.from
      and ends.to <= it.over.to
      and not failed_inside(wire, it.over, tests)
  }
}
