// One fault from start to finish: the cable, where the technician stands, and all that she has
// measured. Everything that the page advises is worked out from this.
import json { Json }
import unicode
import extra/sortable/moves { Move }
import ./bypass { Choice, SpareTest, failed_inside, have_all_failed, is_trusted, position }
import ./cable { Access, Cable, Place, RoadBox, Timings }
import ./planner { Candidate }
import ./readings { Continuity, Reading, clears, explains, was_measured }
import ./search { Step, are_ranked, is_final_answer }
import ./span { Length, Span, Unit }
import ./stretch { Stretch }
import ./survey { Survey }

part job_edits
part bypass_time
part repair

pub data BoxResult is Json { box_id: Int, toward_cabinet: Continuity, toward_button: Continuity }

pub data SpareResult is Json { wire: Text, from: Place, to: Place, is_good: Bool }

// A handler can only edit the readonly fields through the methods in job_edits.
pub type Job {
  // Two jobs can look alike, and their boxes have the same ids. This is what tells them apart.
  pub readonly id: Text = "",
  pub title: Text = "",
  pub readonly cable: Cable = Cable([], Span {}, :meters),
  pub readonly spares: List<Text> = [],
  pub readonly standing: Place = :cabinet,
  pub readonly results: List<BoxResult> = [],
  pub readonly spare_results: List<SpareResult> = [],
}
  claim every taken in @results { @cable.has(:box(taken.box_id)) }
  claim every taken in @spare_results { @cable.has(taken.from) and @cable.has(taken.to) }

  // These cover edits that are added later too. Each exception claims just what it changes.
  claim every method { @id == old @id }
  claim every method except [record, remove_result, remove_box] { @results == old @results }
  claim every method except [record_spare, remove_spare_result, remove_box] {
    @spare_results == old @spare_results
  }
  claim every method except [record, stand_at, remove_box] { @standing == old @standing }
  claim every method except [set_spares, change_spares] { @spares == old @spares }

  // Which spans a result clears depends on where its box is in the list.
  claim every method except [add_box, move_box, remove_box] {
    @cable.boxes.map(box => box.id) == (old @cable.boxes).map(box => box.id)
  }

  // No cable is lost or gained, and no hazard, by an edit that isn't about the spans.
  claim every method except [add_box, move_box, remove_box, change_box, change_last_span] {
    @cable.spans() == (old @cable).spans()
  }

  // The harm would be for some other edit to lift the mark, and so have the box requested.
  claim every method except [set_marked] {
    every was in old @cable.boxes {
      every box in @cable.boxes {
        if box.id == was.id { box.is_marked == was.is_marked }
      }
    }
  }

  // Nor may one untick "No lane closures today", and so send her into traffic.
  claim every method except [set_no_closures] {
    @cable.has_no_closures == old @cable.has_no_closures
  }

  // The rules compare wires by their text, so a second spelling would hide a wire's failure.
  claim every method {
    if are_spelled_one_way(old @spares, old @spare_results) {
      are_spelled_one_way(@spares, @spare_results)
    }
  }

  // No edit leaves her at a box that has gone.
  claim every method {
    if (old @cable).has(old @standing) { @cable.has(@standing) }
  }

pub Job is Json

pub spec fn are_spelled_one_way(spares: [Text], tests: [SpareResult]) -> Bool {
  (every one in spares {
    every other in spares { is_no_respelling(one, other) }
  })
    and every one in tests {
      (every other in spares { is_no_respelling(one.wire, other) })
        and every other in tests { is_no_respelling(one.wire, other.wire) }
    }
}

spec fn is_no_respelling(one: Str, other: Str) -> Bool {
  one == other or unicode.name_key(one) != unicode.name_key(other)
}

pub fn Job.new(title: Str, cable: Cable, spares: List<Text>) -> Job { Job { title, cable, spares } }

// A job with evenly spaced boxes, about which nothing else is known yet.
pub fn Job.blank(title: Str, box_count: Size, length: Length, unit: Unit) -> Job {
  span = Span { length }
  boxes = List.filled_by(box_count, index => RoadBox { id: index + 1, span })
  Job { title: title.trim(), cable: Cable(boxes, span, unit) }
}

pub fn Job.with_id(self, id: Str) -> Job { Job { ..self, id } }

// A saved job may have her at a box that has gone. That's no reason to refuse its results.
pub fn Job.standing_point(self) -> Size {
  claim @cable.is_at(result, if @cable.has(@standing) { @standing } else { :cabinet })

  @cable.point_of(@standing) else 0
}

// This is none if the result's box isn't on the cable.
pub fn BoxResult.placed_on(self, cable: Cable) -> Reading? {
  claim (result is none) == (every it in cable.boxes { it.id != @box_id })
  claim if result is some(it) {
    cable.boxes[it.box - 1].id == @box_id
      and (it.toward_cabinet, it.toward_button) == (@toward_cabinet, @toward_button)
  }

  box = try cable.point_of(:box(@box_id))
  Reading { box, toward_cabinet: @toward_cabinet, toward_button: @toward_button }
}

pub fn SpareResult.placed_on(self, cable: Cable) -> SpareTest? {
  claim (result is not none) == (cable.has(@from) and cable.has(@to))
  claim if result is some(it) {
    ends = (cable.place_at(it.over.from), cable.place_at(it.over.to))
    it.wire == @wire and it.is_good == @is_good and (ends == (@from, @to) or ends == (@to, @from))
  }

  (one, other) = (try cable.point_of(@from), try cable.point_of(@to))
  over = Stretch { from: min(one, other), to: max(one, other) }
  SpareTest { wire: @wire, over, is_good: @is_good }
}

pub fn Job.readings(self) -> List<Reading> {
  // Every recorded result counts, at its own box and as it was read, and nothing else does.
  claim result.size == @results.size
  claim every index, taken in @results {
    it = result[index]
    @cable.is_at(it.box, :box(taken.box_id))
      and it.toward_cabinet == taken.toward_cabinet
      and it.toward_button == taken.toward_button
  }

  @results.filter_map(it => it.placed_on(@cable))
}

pub fn Job.spare_tests(self) -> List<SpareTest> {
  // Every recorded test counts, even if its ends can't be reached now or its wire isn't listed.
  claim result.size == @spare_results.size
  claim every index, taken in @spare_results {
    it = result[index]
    it.wire == taken.wire and it.is_good == taken.is_good and taken.ran_over(@cable, it.over)
  }

  @spare_results.filter_map(it => it.placed_on(@cable))
}

// Whether the test's two places are the ends of this stretch, whichever way round it was made.
spec fn SpareResult.ran_over(self, cable: Cable, over: Stretch) -> Bool {
  is_outward = cable.is_at(over.from, @from) and cable.is_at(over.to, @to)
  is_inward = cable.is_at(over.from, @to) and cable.is_at(over.to, @from)
  over.from <= over.to and (is_outward or is_inward)
}

pub fn Job.suspects(self) -> Stretch {
  claim every span in 0..@cable.span_count() {
    result.has_span(span) == not (any reading in @readings() { clears(reading, span) })
  }

  readings.suspects(@cable.span_count(), @readings())
}

pub fn Job.step(self) -> Step {
  claim if result is :test_next(candidates) {
    every it in candidates {
      1 <= it.box <= @cable.boxes.size and not @cable.boxes[it.box - 1].is_marked
    }
  }

  claim match result {
    :test_next(candidates) =>
      are_ranked(@cable.survey(), @suspects(), @standing_point(), candidates)
    :found(fault) => is_final_answer(@cable.survey(), @readings(), fault)
    :unexplained(conflict) => was_measured(conflict, @readings())
  }

  claim (result is :unexplained(_))
    == not (any span in 0..@cable.span_count() { explains(span, @readings()) })

  // One harm would be to send her back to a box that she has already tested.
  claim if result is :test_next(candidates) {
    every taken in @results { not @cable.is_at(candidates[0].box, :box(taken.box_id)) }
  }

  // Another would be to send her into a lane that she can't close.
  claim if @cable.has_no_closures and result is :test_next(candidates) {
    every it in candidates { @cable.boxes[it.box - 1].access != :in_lane }
  }

  // Another would be to doubt true results, or to have her dig in the wrong place.
  claim every broken in 0..@cable.span_count() {
    if every taken in @results { taken.is_true_of(@cable, broken) } {
      match result {
        :test_next(_) => @suspects().has_span(broken)
        :found(fault) => fault.from <= broken < fault.to
        :unexplained(_) => false
      }
    }
  }

  search.next_step(@cable.survey(), @readings(), @standing_point())
}

// Whether a meter at this box would show this, if just that span were broken.
spec fn BoxResult.is_true_of(self, cable: Cable, broken: Int) -> Bool {
  every index, box in cable.boxes {
    if box.id == @box_id {
      (@toward_cabinet == :open) == (broken <= index) and @toward_button != @toward_cabinet
    }
  }
}

// How long the rest of the search takes on average, if this candidate is tested next.
pub fn Job.expected_seconds(self, candidate: Candidate) -> Int {
  candidate.cost / @suspect_weight()
}

pub fn Job.suspect_weight(self) -> Int {
  claim result == @cable.survey().weights[@suspects().from..@suspects().to].sum()

  left = @suspects()
  @cable.spans()[left.from..left.to].sum(span => Int(span.weight(@cable.unit)))
}
