// How long it takes to put in a bypass, from where she stands.
part of job

// Whether she's at this box and has tested it, so that it has no lid to free or lane to close.
pub fn Job.is_open(self, point: Size) -> Bool {
  claim every access: Access {
    @has_to_open(point, access) == (@cable.box_at(point)?.access == access and not result)
  }

  box = @cable.box_at(point) else return false
  @standing == :box(box.id) and @results.any(it => it.box_id == box.id)
}

fn Job.minutes_to_open(self, end: Size) -> Int {
  box = @cable.box_at(end) else return 0
  if @is_open(end) { 0 } else { @cable.timings.minutes_to_open(box.access) }
}

// The survey is passed in because it's slow to make, and many pairs of ends are timed.
fn Job.bypass_seconds(self, survey: Survey, ends: Stretch, is_proven: Bool) -> Int {
  proved require identical(survey, @cable.survey()) and ends.from < ends.to <= @cable.span_count()
  claim result == @stated_seconds(ends, is_proven)

  (timings, standing) = (@cable.timings, @standing_point())
  approach = min(survey.walk_seconds(standing, ends.from), survey.walk_seconds(standing, ends.to))
  crossing = survey.walk_seconds(ends.from, ends.to)
  opening = @minutes_to_open(ends.from) + @minutes_to_open(ends.to)
  proving = if is_proven { 0 } else { timings.testing * 60 + crossing }
  approach + crossing + (opening + 2 * timings.splicing) * 60 + proving
}

// A bypass's time as README.md gives it, apart from the code that works it out.
pub spec fn Job.stated_seconds(self, ends: Stretch, is_proven: Bool) -> Int {
  opaque

  to_nearer_end =
    min(@stated_walk(@standing_point(), ends.from), @stated_walk(@standing_point(), ends.to))
  between = @stated_walk(ends.from, ends.to)
  at_ends = (@stated_minutes_at(ends.from) + @stated_minutes_at(ends.to)) * 60
  if is_proven {
    to_nearer_end + between + at_ends
  } else {
    to_nearer_end + between + at_ends + @cable.timings.testing * 60 + between
  }
}

spec fn Job.stated_walk(self, one: Size, other: Size) -> Int {
  walk = @cable.walk_to(other) - @cable.walk_to(one)
  max(walk, -walk)
}

spec fn Job.stated_minutes_at(self, end: Size) -> Int {
  lid = if @has_to_open(end, :buried) { @cable.timings.freeing_lid } else { 0 }
  lane = if @has_to_open(end, :in_lane) { @cable.timings.closing_lane } else { 0 }
  @cable.timings.splicing + lid + lane
}

// Whether there's such a box at this point, other than one that she has tested and is still at.
pub spec fn Job.has_to_open(self, point: Size, access: Access) -> Bool {
  1 <= point <= @cable.boxes.size
    and @cable.boxes[point - 1].access == access
    and not (@cable.is_at(point, @standing)
      and any taken in @results { @cable.is_at(point, :box(taken.box_id)) })
}
