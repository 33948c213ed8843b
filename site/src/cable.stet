// The cable as the technician describes it, and its translation into the planner's numbers.
import json { Json }
import extra/sortable/moves { Move }
import ./span { Hazard, Length, Span, Unit, stated_weight }
import ./survey { Point, Survey }

// Planning takes time that grows with the cube of this, and has to keep up on a phone.
pub const max_boxes = 50

pub type Minutes = Int where 0 <= it <= 999

pub table Access | label: Str {
  sidewalk       | "In the sidewalk"
  buried         | "Buried or stuck lid"
  in_lane        | "In a traffic lane"
}

pub table Pace | label: Str | meters_a_minute: Int {
  slow         | "Slow"     | 40
  steady       | "Steady"   | 60
  brisk        | "Brisk"    | 80
}

pub data Timings is Json {
  pace: Pace = :steady,
  testing: Minutes = 6,
  freeing_lid: Minutes = 10,
  closing_lane: Minutes = 25,
  splicing: Minutes = 10,
}

pub data RoadBox {
  key id: Int,
  landmark: Text = "",
  access: Access = :sidewalk,
  // Whether she has marked it as unreachable. Ask `Cable.can_reach` before sending her to a box.
  is_marked: Bool = false,
  // This is the span that arrives from the cabinet's side.
  span: Span = Span {},
}

// Saved jobs have the mark under its older name.
pub RoadBox is Json { is_marked as "is_unreachable" }

// Unlike a point's number, a place means the same after boxes are added, moved or removed.
pub type Place = cabinet | box(id: Int) | button

pub type Cable {
  pub readonly boxes: List<RoadBox> = [],
  pub last_span: Span = Span {},
  pub unit: Unit = :meters,
  pub timings: Timings = Timings {},
  pub has_no_closures: Bool = false,
} where boxes.size <= max_boxes
  // Otherwise a result that was recorded at one box could be counted at another.
  // allow(slow-guard): a cable has at most `max_boxes` boxes.
  claim have_own_ids(@boxes)

pub Cable is Json

spec fn have_own_ids(boxes: [RoadBox]) -> Bool {
  every later in 0..boxes.size {
    every earlier in 0..later { boxes[earlier].id != boxes[later].id }
  }
}

pub fn Cable.new(boxes: List<RoadBox>, last_span: Span, unit: Unit) -> Cable {
  proved require have_own_ids(boxes)

  Cable { boxes, last_span, unit }
}

// Whether this point is that place. The claims go by this, and not by the code's own searches.
pub spec fn Cable.is_at(self, point: Int, place: Place) -> Bool {
  match place {
    :cabinet => point == 0
    :box(id) => 1 <= point <= @boxes.size and @boxes[point - 1].id == id
    :button => point == @boxes.size + 1
  }
}

pub fn Cable.span_count(self) -> Size { @boxes.size + 1 }

pub fn Cable.spans(self) -> List<Span> { @boxes.map(box => box.span) + [@last_span] }

// This is none at the cabinet and at the button.
pub fn Cable.box_at(self, point: Size) -> read RoadBox? { @boxes.get(point - 1) }

// A box is out of reach if she has marked it, or if it's in a lane on a day with no closures.
pub fn Cable.can_reach(self, point: Size) -> Bool {
  claim if not 1 <= point <= @boxes.size { result }
  claim if 1 <= point <= @boxes.size {
    box = @boxes[point - 1]
    if box.is_marked {
      not result
    } else {
      result == (box.access != :in_lane or not @has_no_closures)
    }
  }

  box = @box_at(point) else return true
  not box.is_marked and not (@has_no_closures and box.access == :in_lane)
}

pub fn Cable.reachable_ids(self) -> List<Int> {
  var ids = List<Int>()
  for index, box in @boxes {
    if @can_reach(index + 1) { ids.push(box.id) }
  }

  ids
}

pub fn Cable.place_at(self, point: Size) -> Place {
  claim if point <= @span_count() { @is_at(point, result) }

  if @box_at(point) is some(box) { return :box(box.id) }
  if point == 0 { :cabinet } else { :button }
}

pub fn Cable.point_of(self, place: Place) -> Size? {
  claim if result is some(point) { point <= @span_count() and @place_at(point) == place }
  claim every point in 0..=@span_count() { (result == some(point)) == @is_at(point, place) }

  match place {
    :cabinet => 0
    :box(id) => (try @boxes.find_where(box => box.id == id)) + 1
    :button => @span_count()
  }
}

pub fn Cable.has(self, place: Place) -> Bool {
  claim result == (any point in 0..=@span_count() { @is_at(point, place) })

  @point_of(place) is not none
}

pub fn Cable.distance(self, from: Size, to: Size) -> Int {
  @spans()[min(from, to)..max(from, to)].sum(span => Int(span.length))
}

// Whether any two places that are on both cables have the same length of cable between them on
// each, and the same hazards.
pub spec fn Cable.has_same_runs_as(self, before: Cable) -> Bool {
  every from in 0..=before.span_count() {
    every to in from..=before.span_count() {
      if @point_of(before.place_at(from)) is some(start)
          and @point_of(before.place_at(to)) is some(end) {
        length_of(@spans()[start..end]) == length_of(before.spans()[from..to])
          and every hazard: Hazard {
            @has_hazard(start, end, hazard) == before.has_hazard(from, to, hazard)
          }
      }
    }
  }
}

spec fn length_of(spans: [Span]) -> Int { spans.sum(span => Int(span.length)) }

spec fn Cable.has_hazard(self, from: Size, to: Size, hazard: Hazard) -> Bool {
  any span in from..to { @spans()[span].hazards.has(hazard) }
}

// Adds a box just before the button, unless the cable is full.
pub fn Cable.add_box(edit self, id: Int, landmark: Str) {
  require @boxes.all(box => box.id != id)
  claim @boxes.size == min((old @boxes).size + 1, max_boxes)
  claim every index, box in old @boxes { @boxes[index] == box }

  if @boxes.size == max_boxes { return }
  @boxes.push(RoadBox { id, landmark: landmark.trim() })
}

// The box keeps its id whatever the change is, since that's what ties its results to it.
pub fn Cable.change_box(edit self, id: Int, make_change: pure fn(edit RoadBox)) {
  if edit @boxes.first_where(box => box.id == id) is some(box) {
    make_change(edit box)
    box.id = id
  }
}

pub fn Cable.move_box(edit self, move: Move<Int>) {
  claim is_permutation(@boxes, old @boxes)

  move.apply(edit @boxes, box => box.id)
}

// Joins the spans on either side of the box at this point, and returns their length.
pub fn Cable.remove_box(edit self, point: Size) -> Length {
  require 1 <= point <= @boxes.size
  claim if fails { self == old self }
  claim if succeeds {
    every place: Place {
      @has(place) == (old @has(place) and place != old @place_at(point))
    }
  }

  claim @has_same_runs_as(old self)

  spec before = @spans()
  joined = @spans()[point - 1].joined_to(@spans()[point])
  if point == @boxes.size { @last_span = joined } else { @boxes[point].span = joined }
  _ = @boxes.remove(point - 1)
  proof joining_keeps_lengths(before, @spans(), point)
  joined.length
}

proof fn joining_keeps_lengths(before: [Span], after: [Span], gone: Size) {
  require 1 <= gone < before.size and after.size == before.size - 1
  require after == before[..gone - 1] + [after[gone - 1]] + before[gone + 1..]
  require after[gone - 1].is_join_of(before[gone - 1], before[gone])
  claim every from in 0..=before.size {
    every to in from..=before.size {
      (start, end) =
        (if from > gone { from - 1 } else { from }, if to > gone { to - 1 } else { to })
      from == gone or to == gone or length_of(after[start..end]) == length_of(before[from..to])
    }
  }
}

// The time that it takes to get at a box's wires, before any testing.
pub fn Timings.minutes_to_open(self, access: Access) -> Minutes {
  match access {
    :sidewalk => 0
    :buried => @freeing_lid
    :in_lane => @closing_lane
  }
}

pub fn Cable.survey(self) -> Survey {
  claim result.span_count() == @span_count()
  claim every point in 0..=@span_count() {
    result.can_test(point) == (1 <= point <= @boxes.size and @can_reach(point))
  }

  claim result.weights[@boxes.size] == stated_weight(@last_span, @unit)
  claim every index, box in @boxes { result.weights[index] == stated_weight(box.span, @unit) }
  claim every index, box in @boxes {
    lid = if box.access == :buried { @timings.freeing_lid } else { 0 }
    lane = if box.access == :in_lane { @timings.closing_lane } else { 0 }
    not @can_reach(index + 1)
      or result.points[index + 1].test_seconds == (@timings.testing + lid + lane) * 60
  }

  claim every point in 0..=@span_count() {
    result.points[point].seconds_from_cabinet == @walk_to(point)
  }

  Survey {
    points: List.filled_by(@span_count() + 1, point => Point {
      seconds_from_cabinet: @seconds_from_cabinet(point),
      test_seconds: @test_seconds(point),
    }),
    weights: @spans().map(span => span.weight(@unit)),
  }
}

// She walks along the cable at her pace. The time is rounded down to a second.
pub spec fn Cable.walk_to(self, point: Size) -> Int {
  opaque

  to_box = @boxes[..min(point, @boxes.size)].sum(box => box.span.length)
  length = if point > @boxes.size { to_box + @last_span.length } else { to_box }
  length * @unit.millimeters * 60 / (@timings.pace.meters_a_minute * 1000)
}

fn Cable.seconds_from_cabinet(self, point: Size) -> Size {
  claim result == @walk_to(point)

  millimeters = @distance(0, point) * @unit.millimeters
  millimeters * 60 / (@timings.pace.meters_a_minute * 1000)
}

fn Cable.test_seconds(self, point: Size) -> Size? {
  box = try @box_at(point)
  if not @can_reach(point) { return none }
  (@timings.minutes_to_open(box.access) + @timings.testing) * 60
}
