// Runs generated edits on a job and on a technician's notebook, and compares what they conclude.
// The job is saved and read back after each edit, as it is on the page.
import json
import extra/sortable/moves { Move }
import ./cable { Access, Place, Timings }
import ./job { BoxResult, Job, Offer, SpareResult }
import ./readings { Continuity }
import ./span { Hazard, Length, Span, TooLong }
import ./stretch { Stretch }

type Wire = red | blue

// Each number picks one of the boxes, places or results that there are at the time.
type Edit =
  | meter(box: u8)
  | misread(box: u8, toward_cabinet: Continuity, toward_button: Continuity)
  | remove_result(u8)
  | test_spare(wire: Wire, from: u8, to: u8, is_good: Bool)
  | list_spares(List<Wire>)
  | set_marked(box: u8, is_marked: Bool)
  | set_no_closures(Bool)
  | walk(place: u8)
  | describe_span(span: u8, length: Length, hazard: Hazard)
  | set_access(box: u8, access: Access)
  | set_timings(Timings)
  | add_box
  | move_box(box: u8, to: u8)
  | remove_box(u8)

type Edits = List<Edit> where it.size <= 40

data Notebook {
  ids: List<Int> = [1, 2, 3],
  // A span is named by the place that it leads to.
  lengths: Map<Place, Int> = Map(),
  hazards: List<(Place, Hazard)> = [],
  access: Map<Place, Access> = Map(),
  timings: Timings = Timings {},
  unreachable: List<Place> = [],
  can_close_lanes: Bool = true,
  standing: Place = :cabinet,
  results: List<BoxResult> = [],
  spares: List<Text> = ["red"],
  spare_results: List<SpareResult> = [],
}

fn Notebook.places(self) -> List<Place> {
  [Place.cabinet] + @ids.map(id => Place.box(id)) + [Place.button]
}

fn Notebook.point(self, place: Place) -> Int { @places().find(place) else panic("no such place") }

fn Notebook.place(self, pick: u8) -> Place { @places()[Int(pick) % (@ids.size + 2)] }

fn Notebook.id(self, pick: u8) -> Int? { @ids.get(Int(pick) % max(@ids.size, 1)) }

fn Notebook.length(self, end: Place) -> Int { @lengths.get(end) else 30 }

fn Notebook.after(self, id: Int) -> Place { @places()[@point(:box(id)) + 1] }

fn Notebook.can_reach(self, point: Int) -> Bool {
  place = @places()[point]
  if @access.get(place) == :in_lane and not @can_close_lanes { return false }
  not @unreachable.has(place)
}

fn Notebook.ends(self, taken: SpareResult) -> (Int, Int) {
  (one, other) = (@point(taken.from), @point(taken.to))
  (min(one, other), max(one, other))
}

fn Notebook.true_result(self, box_id: Int, broken: Int) -> BoxResult {
  if broken < @point(:box(box_id)) {
    BoxResult { box_id, toward_cabinet: :open, toward_button: :continuous }
  } else {
    BoxResult { box_id, toward_cabinet: :continuous, toward_button: :open }
  }
}

fn Notebook.has_failed(self, wire: Str, from: Int, to: Int) -> Bool {
  failures = @spare_results.filter(it => it.wire == wire and not it.is_good).map(it => @ends(it))
  failures.any(((low, high)) => from <= low and high <= to)
}

fn Notebook.has_passed(self, wire: Str, from: Int, to: Int) -> Bool {
  passes = @spare_results.filter(it => it.wire == wire and it.is_good).map(it => @ends(it))
  passes.any(((low, high)) => low <= from and to <= high and not @has_failed(wire, low, high))
}

fn Notebook.meters(self, from: Int, to: Int) -> Int {
  @places()[from + 1..to + 1].sum(end => @length(end))
}

fn Notebook.walk(self, one: Int, other: Int) -> Int {
  pace = match @timings.pace {
    :slow => 40
    :steady => 60
    :brisk => 80
  }

  (@meters(0, one) * 60 / pace - @meters(0, other) * 60 / pace).abs()
}

fn Notebook.bypass_seconds(self, from: Int, to: Int, is_proven: Bool) -> Int {
  here = @point(@standing)
  var seconds = min(@walk(here, from), @walk(here, to)) + @walk(from, to)
  for end in [@places()[from], @places()[to]] {
    seconds += @timings.splicing * 60
    if end == @standing and @results.any(it => end == :box(it.box_id)) { continue }
    if @access.get(end) == :buried { seconds += @timings.freeing_lid * 60 }
    if @access.get(end) == :in_lane { seconds += @timings.closing_lane * 60 }
  }

  if is_proven { seconds } else { seconds + @timings.testing * 60 + @walk(from, to) }
}

// The fields are in the order that decides between two bypasses.
data Choice { is_unproven: Bool, seconds: Int, meters: Int, from: Int, spare: Int, to: Int }

Choice is Ordered

fn Notebook.bypasses(self, suspects: Stretch) -> List<Choice> {
  var choices = List<Choice>()
  for spare, wire in @spares {
    for from in 0..=suspects.from {
      for to in suspects.to..@places().size {
        if not @can_reach(from) or not @can_reach(to) or @has_failed(wire, from, to) { continue }
        is_proven = @has_passed(wire, from, to)
        (seconds, meters) = (@bypass_seconds(from, to, is_proven), @meters(from, to))
        choices.push(Choice { is_unproven: not is_proven, seconds, meters, from, spare, to })
      }
    }
  }

  choices
}

fn Notebook.cross_out(edit self, id: Int) {
  (gone, places) = (@point(:box(id)), @places())
  next = @after(id)
  @lengths[next] = @length(:box(id)) + @length(next)
  @hazards = @hazards.map(((end, hazard)) => (if end == :box(id) { next } else { end }, hazard))
  if @standing == :box(id) { @standing = places[gone - 1] }
  @spare_results = @spare_results.filter_map(it => {
    (low, high) = @ends(it)
    if low != gone and high != gone { return some(it) }
    if it.is_good { return none }
    from = places[if low == gone { low - 1 } else { low }]
    some(SpareResult { ..it, from, to: places[if high == gone { high + 1 } else { high }] })
  })

  @results.retain(it => it.box_id != id)
  @unreachable.retain(it => it != :box(id))
  @ids.retain(it => it != id)
}

fn record(edit job: Job, edit book: Notebook, measured: BoxResult) {
  job.record(measured)
  book.results.push(measured)
  book.standing = :box(measured.box_id)
}

fn describe(edit span: Span, length: Length, hazard: Hazard) {
  span.length = length
  span.set_hazard(hazard, true)
}

fn make(change: Edit, broken: u8, edit job: Job, edit book: Notebook) {
  match change {
    :meter(box) => {
      measured = book.true_result(book.id(box) else return, Int(broken) % (book.ids.size + 1))
      record(edit job, edit book, measured)
    }
    :misread(box, toward_cabinet, toward_button) => {
      box_id = book.id(box) else return
      record(edit job, edit book, BoxResult { box_id, toward_cabinet, toward_button })
    }
    :remove_result(pick) => if not book.results.is_empty() {
      index = Int(pick) % book.results.size
      job.remove_result(index, book.results.remove(index))
    }
    :test_spare(wire, from, to, is_good) => {
      taken = SpareResult { wire: wire.name, from: book.place(from), to: book.place(to), is_good }
      job.record_spare(taken)
      book.spare_results.push(taken)
    }
    :list_spares(wires) => {
      book.spares = wires.map(wire => "{wire.name}")
      job.set_spares(book.spares)
    }
    :set_marked(box, is_marked) => {
      id = book.id(box) else return
      job.set_marked(id, is_marked)
      book.unreachable.retain(it => it != :box(id))
      if is_marked { book.unreachable.push(:box(id)) }
    }
    :set_no_closures(is_ticked) => {
      job.set_no_closures(is_ticked)
      book.can_close_lanes = not is_ticked
    }
    :walk(place) => {
      book.standing = book.place(place)
      job.stand_at(book.standing)
    }
    :describe_span(pick, length, hazard) => {
      end = book.places()[Int(pick) % (book.ids.size + 1) + 1]
      match end {
        :box(id) => job.change_box(id, box => describe(edit box.span, length, hazard))
        else => job.change_last_span(span => describe(edit span, length, hazard))
      }

      book.lengths[end] = length
      book.hazards.push((end, hazard))
    }
    :set_access(box, access) => {
      id = book.id(box) else return
      job.change_box(id, it => it.access = access)
      book.access[:box(id)] = access
    }
    :set_timings(timings) => {
      job.change_timings(it => it = timings)
      book.timings = timings
    }
    :add_box => {
      id = (book.ids.max() else 0) + 1
      book.lengths[:box(id)] = 30
      book.access[:box(id)] = :sidewalk
      job.add_box(id, "")
      book.ids.push(id)
    }
    :move_box(box, to) => {
      id = book.id(box) else return
      index = Int(to) % book.ids.size
      job.move_box(moves.plan([book.ids], id, moves.Place { list: 0, index }) else panic("no box"))
      book.ids.retain(it => it != id)
      book.ids.insert(index, id)
    }
    :remove_box(box) => {
      id = book.id(box) else return
      length = book.length(:box(id)) + book.length(book.after(id))
      if length > 99_999 {
        expect job.remove_box(id) fails TooLong { length }
        return
      }

      expect job.remove_box(id) == length
      book.cross_out(id)
    }
  }
}

fn compare_spans(job: Job, book: Notebook) {
  for index, span in job.cable.spans() {
    end = book.places()[index + 1]
    expect span.length == book.length(end)
    expect span.hazards == Hazard.all.filter(it => book.hazards.has((end, it)))
  }
}

fn compare_step(job: Job, book: Notebook) {
  fitting = List
    .filled_by(book.ids.size + 1, span => span)
    .filter(span => book.results.all(it => it == book.true_result(it.box_id, span)))
  dividing = fitting.filter(point => fitting.has(point - 1) and book.can_reach(point))
  match job.step() {
    :unexplained(_) => expect fitting.is_empty() and job.current_repair() is none
    :test_next(candidates) => {
      expect dividing.size > 0 and candidates.map(it => it.box).sorted() == dividing
      suspects = Stretch { from: fitting[0], to: fitting[0] + fitting.size }
      compare_repair(job, book, suspects, is_searching: true)
    }
    :found(fault) => {
      expect dividing.is_empty() and fitting.min() == fault.from and fitting.max() == fault.to - 1
      compare_repair(job, book, fault, is_searching: false)
    }
  }
}

fn compare_repair(job: Job, book: Notebook, fault: Stretch, is_searching: Bool) {
  var from = fault.from, to = fault.to
  while not book.can_reach(from) { from -= 1 }
  while not book.can_reach(to) { to += 1 }
  repair = job.current_repair() else panic("one break explains the results")
  expect repair.fault == fault and repair.is_searching == is_searching
  expect repair.gap == Stretch { from, to }
  if book.bypasses(fault).sorted().first() is some(best) {
    (wire, ends) = (book.spares[best.spare], Stretch { from: best.from, to: best.to })
    offer = Offer { wire, is_proven: not best.is_unproven, ends, seconds: best.seconds }
    expect repair.verdict == :proposed(offer) and repair.ends() == ends
    return
  }

  expect repair.ends() == repair.gap
  expect book.spares.all(wire => book.has_failed(wire, from, to))
  expect repair.verdict
    == if book.spares.is_empty() {
      :list_spares
    } else if is_searching {
      :find_span_first
    } else {
      :impossible
    }
}

fn compare_through(edits: [Edit], broken: u8) {
  var job = Job.blank("", 3, 30, :meters), book = Notebook {}
  job.set_spares(book.spares)
  for change in edits {
    make(change, broken, edit job, edit book)
    expect json.decode<Job>(json.encode(job)) == job
    expect job.cable.boxes.map(box => box.id) == book.ids
    expect job.results == book.results and job.spare_results == book.spare_results
    expect job.standing_point() == book.point(book.standing)
    compare_spans(job, book)
    compare_step(job, book)
  }
}

test "a job agrees with a notebook, through any edits and saves" (edits: Edits, broken: u8) {
  compare_through(edits, broken)
}

// Generated edits seldom bring a box in a lane and a day with no closures together.
test "it agrees too if the day starts with no closures" (edits: Edits, broken: u8, box: u8) {
  compare_through([Edit.set_access(box, :in_lane), Edit.set_no_closures(true)] + edits, broken)
}
