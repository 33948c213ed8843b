// What the meter's readings say about where the break is.
//
// The dead wire is strapped to ground at both ends. At a box, the technician parts its splice and
// meters each half to ground, so one test gives a reading toward each end.
import ./stretch { Stretch }

pub type Continuity = continuous | open

pub data Reading { box: Size, toward_cabinet: Continuity, toward_button: Continuity }

// Why no single break fits the readings.
pub type Conflict =
  | open_both_ways(box: Size)
  | continuous_both_ways(box: Size)
  // One reading puts the break before box `before`, and another puts it beyond box `beyond`.
  | disagreement(before: Size, beyond: Size)

// A reading clears a span if the meter's current passed through it.
pub spec fn clears(reading: Reading, span: Int) -> Bool {
  side = if span < reading.box { reading.toward_cabinet } else { reading.toward_button }
  side == :continuous
}

// Whether a break in this span, and in no other, would have given every one of the readings.
pub spec fn explains(span: Int, readings: [Reading]) -> Bool {
  every reading in readings {
    (reading.toward_cabinet == :open) == (span < reading.box)
      and (reading.toward_button == :open) == (span >= reading.box)
  }
}

// The spans that no reading has cleared.
pub fn suspects(span_count: Size, readings: [Reading]) -> Stretch {
  claim result.to <= span_count
  claim every span in 0..span_count {
    result.has_span(span) == not (any reading in readings { clears(reading, span) })
  }

  var left = Stretch { from: 0, to: span_count }
  for reading in readings {
    if reading.toward_cabinet == :continuous { left.from = max(left.from, reading.box) }
    if reading.toward_button == :continuous { left.to = min(left.to, reading.box) }
  }

  left
}

// Finds the reading, or the pair of them, that rules out a single break.
pub fn find_conflict(span_count: Size, readings: [Reading]) -> Conflict? {
  proved require span_count > 0 and every reading in readings { 0 < reading.box < span_count }
  claim (result is none) == (any span in 0..span_count { explains(span, readings) })
  claim if result is some(conflict) { was_measured(conflict, readings) }

  for reading in readings {
    match (reading.toward_cabinet, reading.toward_button) {
      (:open, :open) => return :open_both_ways(reading.box)
      (:continuous, :continuous) => return :continuous_both_ways(reading.box)
      else => {}
    }
  }

  left = suspects(span_count, readings)
  if left.from >= left.to { return :disagreement(before: left.to, beyond: left.from) }
  none
}

// Whether the conflict names readings that were taken, and that rule out one break by themselves.
pub spec fn was_measured(conflict: Conflict, readings: [Reading]) -> Bool {
  match conflict {
    :open_both_ways(box) =>
      readings.has(Reading { box, toward_cabinet: :open, toward_button: :open })
    :continuous_both_ways(box) =>
      readings.has(Reading { box, toward_cabinet: :continuous, toward_button: :continuous })
    :disagreement(before, beyond) => before <= beyond
      and readings.has(Reading { box: before, toward_cabinet: :open, toward_button: :continuous })
      and readings.has(Reading { box: beyond, toward_cabinet: :continuous, toward_button: :open })
  }
}

// The harm would be to rule out the span that really is broken.
pub proof fn the_broken_span_stays_a_suspect(span_count: Size, readings: [Reading], broken: Size) {
  require broken < span_count and explains(broken, readings)
  claim suspects(span_count, readings).has_span(broken)
}
