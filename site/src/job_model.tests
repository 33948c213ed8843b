// Runs generated edits on a job and on a technician's notebook, and compares what they conclude.
// The job is saved and read back after each edit, as it is on the page.
import json
import extra/sortable/moves { Move }
import ./cable { Place }
import ./job { BoxResult, Job, SpareResult }
import ./readings { Continuity }
import ./span { Hazard, Length, Span, TooLong }
import ./stretch { Stretch }

type Wire = red | blue

// Each number picks one of the boxes, places or results that there are at the time.
type Edit =
  | meter(box: u8)
  | misread(box: u8, toward_cabinet: Continuity, toward_button: Continuity)
  | remove_result(u8)
  | test_spare(wire: Wire, from: u8, to: u8, is_good: Bool)
  | list_spares(List<Wire>)
  | set_unreachable(box: u8, is_unreachable: Bool)
  | walk(place: u8)
  | describe_span(span: u8, length: Length, hazard: Hazard)
  | add_box
  | move_box(box: u8, to: u8)
  | remove_box(u8)

type Edits = List<Edit> where it.size <= 40

data Notebook {
  ids: List<Int> = [1, 2, 3],
  // A span is named by the place that it leads to.
  lengths: Map<Place, Int> = Map(),
  hazards: List<(Place, Hazard)> = [],
  unreachable: List<Place> = [],
  standing: Place = :cabinet,
  results: List<BoxResult> = [],
  spares: List<Text> = ["red"],
  spare_results: List<SpareResult> = [],
}

fn Notebook.places(self) -> List<Place> {
  [Place.cabinet] + @ids.map(id => Place.box(id)) + [Place.button]
}

fn Notebook.point(self, place: Place) -> Int { @places().find(place) else panic("no such place") }

fn Notebook.place(self, pick: u8) -> Place { @places()[Int(pick) % (@ids.size + 2)] }

fn Notebook.id(self, pick: u8) -> Int? { @ids.get(Int(pick) % max(@ids.size, 1)) }

fn Notebook.length(self, end: Place) -> Int { @lengths.get(end) else 30 }

fn Notebook.after(self, id: Int) -> Place { @places()[@point(:box(id)) + 1] }

fn Notebook.can_reach(self, point: Int) -> Bool { not @unreachable.has(@places()[point]) }

fn Notebook.ends(self, taken: SpareResult) -> (Int, Int) {
  (one, other) = (@point(taken.from), @point(taken.to))
  (min(one, other), max(one, other))
}

fn Notebook.true_result(self, box_id: Int, broken: Int) -> BoxResult {
  if broken < @point(:box(box_id)) {
    BoxResult { box_id, toward_cabinet: :open, toward_button: :continuous }
  } else {
    BoxResult { box_id, toward_cabinet: :continuous, toward_button: :open }
  }
}

fn Notebook.has_failed(self, wire: Str, from: Int, to: Int) -> Bool {
  failures = @spare_results.filter(it => it.wire == wire and not it.is_good).map(it => @ends(it))
  failures.any(((low, high)) => from <= low and high <= to)
}

fn Notebook.has_passed(self, wire: Str, from: Int, to: Int) -> Bool {
  passes = @spare_results.filter(it => it.wire == wire and it.is_good).map(it => @ends(it))
  passes.any(((low, high)) => low <= from and to <= high and not @has_failed(wire, low, high))
}

fn Notebook.cross_out(edit self, id: Int) {
  (gone, places) = (@point(:box(id)), @places())
  next = @after(id)
  @lengths[next] = @length(:box(id)) + @length(next)
  @hazards = @hazards.map(((end, hazard)) => (if end == :box(id) { next } else { end }, hazard))
  if @standing == :box(id) { @standing = places[gone - 1] }
  @spare_results = @spare_results.filter_map(it => {
    (low, high) = @ends(it)
    if low != gone and high != gone { return some(it) }
    if it.is_good { return none }
    from = places[if low == gone { low - 1 } else { low }]
    some(SpareResult { ..it, from, to: places[if high == gone { high + 1 } else { high }] })
  })

  @results.retain(it => it.box_id != id)
  @unreachable.retain(it => it != :box(id))
  @ids.retain(it => it != id)
}

fn record(edit job: Job, edit book: Notebook, measured: BoxResult) {
  job.record(measured)
  book.results.push(measured)
  book.standing = :box(measured.box_id)
}

fn describe(edit span: Span, length: Length, hazard: Hazard) {
  span.length = length
  span.set_hazard(hazard, true)
}

fn make(change: Edit, broken: u8, edit job: Job, edit book: Notebook) {
  match change {
    :meter(box) => {
      measured = book.true_result(book.id(box) else return, Int(broken) % (book.ids.size + 1))
      record(edit job, edit book, measured)
    }
    :misread(box, toward_cabinet, toward_button) => {
      box_id = book.id(box) else return
      record(edit job, edit book, BoxResult { box_id, toward_cabinet, toward_button })
    }
    :remove_result(pick) => if not book.results.is_empty() {
      index = Int(pick) % book.results.size
      job.remove_result(index, book.results.remove(index))
    }
    :test_spare(wire, from, to, is_good) => {
      taken = SpareResult { wire: wire.name, from: book.place(from), to: book.place(to), is_good }
      job.record_spare(taken)
      book.spare_results.push(taken)
    }
    :list_spares(wires) => {
      book.spares = wires.map(wire => "{wire.name}")
      job.set_spares(book.spares)
    }
    :set_unreachable(box, is_unreachable) => {
      id = book.id(box) else return
      job.set_unreachable(id, is_unreachable)
      book.unreachable.retain(it => it != :box(id))
      if is_unreachable { book.unreachable.push(:box(id)) }
    }
    :walk(place) => {
      book.standing = book.place(place)
      job.stand_at(book.standing)
    }
    :describe_span(pick, length, hazard) => {
      end = book.places()[Int(pick) % (book.ids.size + 1) + 1]
      match end {
        :box(id) => job.change_box(id, box => describe(edit box.span, length, hazard))
        else => job.change_last_span(span => describe(edit span, length, hazard))
      }

      book.lengths[end] = length
      book.hazards.push((end, hazard))
    }
    :add_box => {
      id = (book.ids.max() else 0) + 1
      book.lengths[:box(id)] = 30
      job.add_box(id, "")
      book.ids.push(id)
    }
    :move_box(box, to) => {
      id = book.id(box) else return
      index = Int(to) % book.ids.size
      job.move_box(moves.plan([book.ids], id, moves.Place { list: 0, index }) else panic("no box"))
      book.ids.retain(it => it != id)
      book.ids.insert(index, id)
    }
    :remove_box(box) => {
      id = book.id(box) else return
      length = book.length(:box(id)) + book.length(book.after(id))
      if length > 99_999 {
        expect job.remove_box(id) fails TooLong { length }
        return
      }

      expect job.remove_box(id) == length
      book.cross_out(id)
    }
  }
}

fn compare_spans(job: Job, book: Notebook) {
  for index, span in job.cable.spans() {
    end = book.places()[index + 1]
    expect span.length == book.length(end)
    expect span.hazards == Hazard.all.filter(it => book.hazards.has((end, it)))
  }
}

fn compare_step(job: Job, book: Notebook) {
  fitting = List
    .filled_by(book.ids.size + 1, span => span)
    .filter(span => book.results.all(it => it == book.true_result(it.box_id, span)))
  dividing = fitting.filter(point => fitting.has(point - 1) and book.can_reach(point))
  match job.step() {
    :unexplained(_) => expect fitting.is_empty()
    :test_next(candidates) =>
      expect dividing.size > 0 and candidates.map(it => it.box).sorted() == dividing
    :found(fault) => {
      expect dividing.is_empty() and fitting.min() == fault.from and fitting.max() == fault.to - 1
      compare_repair(job, book, fault)
    }
  }
}

fn compare_repair(job: Job, book: Notebook, fault: Stretch) {
  var from = fault.from, to = fault.to
  while not book.can_reach(from) { from -= 1 }
  while not book.can_reach(to) { to += 1 }
  repair = job.repair(fault)
  expect repair.gap == Stretch { from, to }
  if book.spares.is_empty() {
    expect repair.bypass == :list_spares
  } else if book.spares.first_where(it => book.has_passed(it, from, to)) is some(wire) {
    expect repair.bypass == :use_spare(wire)
  } else if book.spares.first_where(it => not book.has_failed(it, from, to)) is some(wire) {
    expect repair.bypass == :test_spare(wire)
  } else {
    expect repair.bypass == :impossible
  }
}

test "a job agrees with a notebook, through any edits and saves" (edits: Edits, broken: u8) {
  var job = Job.blank("", 3, 30, :meters), book = Notebook {}
  job.set_spares(book.spares)
  for change in edits {
    make(change, broken, edit job, edit book)
    expect json.decode<Job>(json.encode(job)) == job
    expect job.cable.boxes.map(box => box.id) == book.ids
    expect job.results == book.results and job.spare_results == book.spare_results
    expect job.standing_point() == book.point(book.standing)
    compare_spans(job, book)
    compare_step(job, book)
  }
}
