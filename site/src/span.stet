// One run of cable between two neighboring points, and how likely it is to hold the break.
import json { Json }

pub type Length = Int where 1 <= it <= 99_999

pub const max_length = 99_999

pub table Unit | symbol: Str | millimeters: Size {
  meters       | "m"         | 1000
  feet         | "ft"        | 305
}

// A hazard makes a break as likely as so many more meters of undisturbed cable would. These are
// rules of thumb, and aren't measured failure rates.
pub table Hazard | label: Str       | meters: Size {
  digging        | "Recent digging" | 300
  flooding       | "Flooding"       | 100
  old_splice     | "Old splice"     | 150
}

// Water gets into an old splice, so the two together are worse than their sum.
pub const wet_splice_meters = 150

pub data Span is Json { length: Length = 30, hazards: List<Hazard> = [] }

pub fn Span.set_hazard(edit self, hazard: Hazard, is_present: Bool) {
  claim @length == old @length
  claim every it: Hazard {
    @hazards.has(it) == if it == hazard { is_present } else { old @hazards.has(it) }
  }

  @hazards = Hazard.all.filter(it => if it == hazard { is_present } else { @hazards.has(it) })
}

// Two spans can't be joined, because this is their length together.
pub data TooLong { length: Int }

pub fn Span.joined_to(self, next: Span) -> Span {
  claim fails == (@length + next.length > 99_999)
  claim if succeeds { result.is_join_of(self, next) }

  sum = @length + next.length
  Span {
    length: Length.of(sum) else fail TooLong { length: sum },
    hazards: Hazard.all.filter(it => @hazards.has(it) or next.hazards.has(it)),
  }
}

pub spec fn Span.is_join_of(self, one: Span, other: Span) -> Bool {
  @length == one.length + other.length and every it: Hazard {
    @hazards.has(it) == (one.hazards.has(it) or other.hazards.has(it))
  }
}

// The millimeters of undisturbed cable that would be as likely to break as this span is.
pub fn Span.weight(self, unit: Unit) -> Size {
  // No answer about a span's history rules it out. Only a test can do that.
  claim result > 0
  claim result == stated_weight(self, unit)

  var meters: Size = Hazard.all.filter(it => @hazards.has(it)).sum(it => it.meters)
  if @hazards.has(:flooding) and @hazards.has(:old_splice) { meters += wet_splice_meters }
  @length * unit.millimeters + meters * 1000
}

// The weights as README.md gives them, apart from the tables that the code reads.
pub spec fn stated_weight(span: Span, unit: Unit) -> Int {
  history = match (span.hazards.has(:flooding), span.hazards.has(:old_splice)) {
    (false, false) => 0
    (true, false) => 100
    (false, true) => 150
    (true, true) => 400
  }

  digging = if span.hazards.has(:digging) { 300 } else { 0 }
  span.length * (if unit == :feet { 305 } else { 1000 }) + (history + digging) * 1000
}
