// Every way to edit a job. Another tab may have changed it since the page was drawn, so an edit
// does nothing if the box or the result that it names has gone.
part of job

// She has just made the test, so that's where she now stands.
pub fn Job.record(edit self, measured: BoxResult) {
  claim @cable == old @cable
  claim if @cable.has(:box(measured.box_id)) {
    @results == old @results + [measured] and @standing == :box(measured.box_id)
  } else {
    self == old self
  }

  if not @cable.has(:box(measured.box_id)) { return }
  @results.push(measured)
  @standing = :box(measured.box_id)
}

pub fn Job.record_spare(edit self, measured: SpareResult) {
  // A spare's test never clears a span, or changes which box is requested.
  claim @suspects() == old @suspects() and @step() == old @step()
  claim @cable == old @cable
  claim if @cable.has(measured.from) and @cable.has(measured.to) {
    @spare_results
      == old @spare_results + [SpareResult { ..measured, wire: old @spelling_of(measured.wire) }]
  } else {
    self == old self
  }

  if not (@cable.has(measured.from) and @cable.has(measured.to)) { return }
  wire = @spelling_of(measured.wire)
  @spare_results.push(SpareResult { ..measured, wire })
}

// The name as the job already has it, if it does.
fn Job.spelling_of(self, wire: Str) -> Text {
  claim unicode.name_key(result) == unicode.name_key(wire)

  known = @spare_results.map(it => it.wire) + @spares
  known.first_where(it => unicode.name_key(it) == unicode.name_key(wire)) else wire
}

pub fn Job.remove_result(edit self, index: Size, shown: BoxResult) {
  spec before = old @results
  claim @cable == old @cable
  claim if before.get(index) == shown {
    @results == before[..index] + before[index + 1..]
  } else {
    self == old self
  }

  if @results.get(index) == shown { _ = @results.remove(index) }
}

pub fn Job.remove_spare_result(edit self, index: Size, shown: SpareResult) {
  spec before = old @spare_results
  claim @cable == old @cable
  claim if before.get(index) == shown {
    @spare_results == before[..index] + before[index + 1..]
  } else {
    self == old self
  }

  if @spare_results.get(index) == shown { _ = @spare_results.remove(index) }
}

pub fn Job.stand_at(edit self, place: Place) {
  claim @cable == old @cable
  claim @standing == if @cable.has(place) { place } else { old @standing }

  if @cable.has(place) { @standing = place }
}

pub fn Job.set_marked(edit self, box_id: Int, is_marked: Bool) {
  claim @cable.boxes.size == (old @cable.boxes).size
  claim every index, box in old @cable.boxes {
    @cable.boxes[index] == if box.id == box_id { RoadBox { ..box, is_marked } } else { box }
  }

  @cable.change_box(box_id, box => box.is_marked = is_marked)
}

pub fn Job.set_no_closures(edit self, has_no_closures: Bool) {
  claim @cable.has_no_closures == has_no_closures

  // Her own marks stay as they are, so unticking it brings back just the boxes that it left out.
  claim @cable.boxes == old @cable.boxes

  // The results and her place are kept by Job's own claims. These say that they mean the same.
  claim @readings() == old @readings() and @spare_tests() == old @spare_tests()
  claim @standing_point() == old @standing_point()

  // A span's chance is its share of the suspect spans' weights.
  claim @suspects() == old @suspects() and @cable.survey().weights == (old @cable).survey().weights

  @cable.has_no_closures = has_no_closures
}

pub fn Job.add_box(edit self, box_id: Int, landmark: Str) {
  claim every index, box in old @cable.boxes { @cable.boxes[index] == box }

  @cable.add_box(box_id, landmark)
}

pub fn Job.move_box(edit self, move: Move<Int>) { @cable.move_box(move) }

pub fn Job.change_box(edit self, box_id: Int, make_change: pure fn(edit RoadBox)) {
  @cable.change_box(box_id, make_change)
}

pub fn Job.change_last_span(edit self, make_change: pure fn(edit Span)) {
  make_change(edit @cable.last_span)
}

pub fn Job.change_timings(edit self, make_change: pure fn(edit Timings)) {
  make_change(edit @cable.timings)
}

pub fn Job.set_unit(edit self, unit: Unit) { @cable.unit = unit }

// Joins the spans on either side of the box and returns their length, or fails with `TooLong`.
// No test can go on naming the box, since it would have no place on the cable.
pub fn Job.remove_box(edit self, box_id: Int) -> ignorable Length? {
  spec gone = Place.box(box_id)
  spec boxes = old @cable.boxes
  spec spans = (old @cable).spans()
  claim fails == (any index, box in boxes {
    box.id == box_id and spans[index].length + spans[index + 1].length > 99_999
  })

  claim if fails or not (old @cable).has(gone) { self == old self }
  claim if succeeds {
    @results == (old @results).filter(it => it.box_id != box_id)
      and @spare_results
        == (old @spare_results).filter_map(it => it.without_box(old @cable, box_id))
  }

  // Its two spans become one, and the other spans and boxes are as they were.
  claim every index, box in boxes {
    if succeeds and box.id == box_id {
      joined = @cable.spans()[index]
      @cable.spans() == spans[..index] + [joined] + spans[index + 2..]
        and joined.is_join_of(spans[index], spans[index + 1])
        and result == joined.length
        and every at, it in @cable.boxes {
          it == RoadBox { ..boxes[if at < index { at } else { at + 1 }], span: it.span }
        }
    }
  }

  claim if old @standing != gone { @standing == old @standing }

  // If she was at that box, she's now at the place before it.
  claim every index, box in boxes {
    if succeeds and box.id == box_id and old @standing == gone {
      (old @cable).is_at(index, @standing)
    }
  }

  // One harm would be to lose cable or its history, and so to send a crew with too little.
  claim @cable.has_same_runs_as(old @cable)

  // Another would be to forget a failure, and so to trust a wire that's broken.
  claim every taken in old @spare_results {
    taken.is_good or (any it in @spare_results { it.wire == taken.wire and not it.is_good })
  }

  place = Place.box(box_id)
  point = try @cable.point_of(place)
  before = copy @cable
  length = @cable.remove_box(point)
  if @standing == place { @standing = before.place_at(point - 1) }
  @results.retain(it => it.box_id != box_id)
  @spare_results = @spare_results.filter_map(it => it.without_box(before, box_id))
  length
}

// What's left of a spare's test once a box is taken off the list. A wire that's broken between two
// places is also broken between any two around them, so a failure's end moves out by one place.
fn SpareResult.without_box(self, cable: Cable, box_id: Int) -> SpareResult? {
  spec ends_there = @from == :box(box_id) or @to == :box(box_id)
  claim if not ends_there { result == self }
  claim if ends_there and @is_good { result is none }
  claim if ends_there and not @is_good and @placed_on(cable) is some(taken) {
    (from, to) = (taken.over.from, taken.over.to)
    result is some(it)
      and it.wire == @wire
      and not it.is_good
      and cable.is_at(if cable.is_at(from, :box(box_id)) { from - 1 } else { from }, it.from)
      and cable.is_at(if cable.is_at(to, :box(box_id)) { to + 1 } else { to }, it.to)
  }

  gone = Place.box(box_id)
  if @from != gone and @to != gone { return self }
  if @is_good { return none }
  var over = (try @placed_on(cable)).over
  if cable.place_at(over.from) == gone { over.from -= 1 }
  if cable.place_at(over.to) == gone { over.to += 1 }
  SpareResult { ..self, from: cable.place_at(over.from), to: cable.place_at(over.to) }
}

// A wire keeps its first spelling, so typing "blue" doesn't make a fresh wire of a failed "Blue".
pub fn Job.set_spares(edit self, names: [Text]) {
  claim @cable == old @cable
  claim every wire in @spares {
    any name in names { unicode.name_key(name) == unicode.name_key(wire) }
  }

  claim every name in names { is_listed(name, @spares) }

  claim every wire in @spares {
    was_tested = any it in @spare_results { unicode.name_key(it.wire) == unicode.name_key(wire) }
    if was_tested {
      any it in @spare_results { it.wire == wire }
    }
  }

  known = @spare_results.map(it => it.wire) + names.map(name => unicode.trim(name))
  @spares.clear()
  for name in names {
    invariant every listed in @spares {
      known.first_where(it => unicode.name_key(it) == unicode.name_key(listed)) == listed
    }

    wire = known.first_where(it => unicode.name_key(it) == unicode.name_key(name)) else continue
    if not wire.is_empty() and not @spares.has(wire) { @spares.push(wire) }
  }
}

// Makes just the additions and removals that turned the list that was shown into the chosen one.
pub fn Job.change_spares(edit self, shown: [Text], chosen: [Text]) {
  // The harm would be to drop a spare, and so to say that there's no bypass when there is.
  claim every name in chosen { shown.has(name) or is_listed(name, @spares) }
  claim every wire in old @spares {
    (shown.has(wire) and not chosen.has(wire)) or is_listed(wire, @spares)
  }

  // Another would be to list a wire that she never named, and so to have her ground it.
  claim every wire in @spares { is_listed(wire, chosen) or is_listed(wire, old @spares) }

  var names = @spares.filter(it => chosen.has(it) or not shown.has(it))
  for index, name in chosen {
    invariant every it in names { chosen.has(it) or @spares.has(it) }

    if not shown.has(name) { names.insert(min(index, names.size), name) }
  }

  @set_spares(names)
}

// A blank name needs no entry.
spec fn is_listed(name: Str, spares: [Text]) -> Bool {
  key = unicode.name_key(name)
  key.is_empty() or (any wire in spares { unicode.name_key(wire) == key })
}
