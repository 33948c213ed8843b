// How the page names places and writes its figures.
import ./bypass { SpareTest }
import ./cable { Cable }
import ./job { Job, Offer, Repair }
import ./readings { Conflict, Reading, suspects }
import ./span { Unit }
import ./stretch { Stretch }

// A point's name inside a sentence, such as "box 3" or "the cabinet".
pub fn place(cable: Cable, point: Size) -> Text {
  match cable.place_at(point) {
    :cabinet => "the cabinet"
    :box(_) => "box {point}"
    :button => "the button"
  }
}

// A point's name where it stands alone, such as "Box 3 · Bus shelter".
pub fn title(cable: Cable, point: Size) -> Text {
  box = cable.box_at(point) else return if point == 0 { "Cabinet" } else { "Button" }
  if box.landmark.is_blank() { "Box {point}" } else { "Box {point} · {box.landmark.trim()}" }
}

pub fn between(cable: Cable, stretch: Stretch) -> Text {
  "between {place(cable, stretch.from)} and {place(cable, stretch.to)}"
}

pub fn length(amount: Int, unit: Unit) -> Text { "{amount.with_commas()} {unit.symbol}" }

pub fn distance(cable: Cable, from: Size, to: Size) -> Text {
  length(cable.distance(from, to), cable.unit)
}

pub fn way(cable: Cable, from: Size, to: Size) -> Text {
  if from == to { return "you're already there" }
  "{distance(cable, from, to)} toward the {if to < from { "cabinet" } else { "button" }}"
}

// What a day with no lane closures does to this cable.
pub fn left_out(cable: Cable) -> Text {
  count = cable.boxes.count(box => box.access == :in_lane)
  if count == 0 { return "No box is in a lane." }
  "Leaves out {count.with_noun("box in a lane", "boxes in lanes")}."
}

pub fn reading(taken: Reading) -> Text {
  match (taken.toward_cabinet, taken.toward_button) {
    (:continuous, :open) => "Continuous to the cabinet, open to the button"
    (:open, :continuous) => "Open to the cabinet, continuous to the button"
    (:open, :open) => "Open both ways"
    (:continuous, :continuous) => "Continuous both ways"
  }
}

// What one reading added to those before it.
pub fn effect(cable: Cable, taken: [Reading], index: Size) -> Text {
  before = suspects(cable.span_count(), taken[..index]).span_count()
  after = suspects(cable.span_count(), taken[..index + 1]).span_count()
  if after == before { return "Cleared nothing new" }
  "Cleared {(before - after).with_noun("span", "spans")}, leaving {after}"
}

pub fn conflict(found: Conflict) -> Text {
  match found {
    :open_both_ways(box) =>
      "The wire is open both ways from box {box}. That takes a break on each side of it."
    :continuous_both_ways(box) =>
      "The wire is continuous both ways from box {box}. That leaves no span to be broken."
    :disagreement(before, beyond) =>
      "One result puts the break before box {before}, and another puts it beyond box {beyond}."
  }
}

// Until there's a result, nothing shows that the cable is broken at all.
pub fn finding(job: Job, fault: Stretch) -> Text {
  "{if job.results.is_empty() { "Any" } else { "The" }} break is {between(job.cable, fault)}"
}

pub fn extent(cable: Cable, fault: Stretch) -> Text {
  (from, to) = (title(cable, fault.from), title(cable, fault.to))
  "{from} → {to}, {distance(cable, fault.from, fault.to)} of cable"
}

pub fn spare_test(cable: Cable, taken: SpareTest) -> Text {
  "{if taken.is_good { "Good" } else { "Failed" }} {between(cable, taken.over)}"
}

pub fn verdict(job: Job, repair: Repair) -> Text {
  claim result.starts_with("No.") == (repair.verdict is :impossible)

  ends = between(job.cable, repair.ends())
  match repair.verdict {
    :proposed(offer) if offer.is_proven => "Yes. {offer.wire} tested good {ends}."
    :proposed(offer) => "Not known yet. Test {offer.wire} {ends}."
    :list_spares => "Not known yet. No spare wire is listed."
    :find_span_first => "Not known yet. Find the faulty span first."
    :impossible => "No. Every spare has failed {ends}."
  }
}

pub fn bypass_time(offer: Offer) -> Text {
  time = minutes(offer.seconds)
  if offer.is_proven { "About {time}." } else { "About {time} if the spare passes." }
}

// A bypass that works can hide that the cable's fault is still to be traced.
pub fn caveat(repair: Repair) -> Text? {
  if repair.is_searching and repair.is_proven() {
    "The faulty span hasn't been found."
  } else {
    none
  }
}

// Any spare that has passed may be in use by now, even if its test is doubted or it isn't listed.
pub fn warning_before_test(job: Job) -> Text? {
  if not job.spare_results.any(it => it.is_good) { return none }
  "If the cable has been reconnected, first disconnect it and prove it dead. Before a test at a box, take out any bypass and put the straps back."
}

// While the search goes on, the warning has already come with the box that's requested.
pub fn warning_before_bypass(job: Job, repair: Repair) -> Text? {
  if repair.is_searching or not repair.needs_spare_test() { return none }
  warning_before_test(job)
}

// What has to be done before she can splice at the two ends.
pub fn obstacles(job: Job, ends: Stretch) -> Text {
  // The harm would be to send one worker to a box in a lane.
  claim every end in [ends.from, ends.to] {
    if job.cable.box_at(end)?.access == :in_lane {
      result.contains("There's a lane to close at box {end}.")
        or result.contains("Box {end} is in a lane, and this time assumes that it's still closed.")
    }
  }

  sentences = [ends.from, ends.to].filter_map(end => obstacle(job, end))
  if sentences.is_empty() {
    "There's no lane to close or lid to free."
  } else {
    sentences.join(" ")
  }
}

fn obstacle(job: Job, end: Size) -> Text? {
  box = try job.cable.box_at(end)
  match (box.access, job.is_open(end)) {
    (:in_lane, false) => "There's a lane to close at box {end}."
    // She's at that box and has tested it, but that may have been yesterday.
    (:in_lane, true) => "Box {end} is in a lane, and this time assumes that it's still closed."
    (:buried, false) => "There's a lid to free at box {end}."
    (:buried, true) | (:sidewalk, _) => none
  }
}

// Unlike a bypass, a repair doesn't go past a box that can't be reached. It waits for it.
pub fn repair_extent(cable: Cable, fault: Stretch) -> Text {
  ends = "from {place(cable, fault.from)} to {place(cable, fault.to)}"
  awaited = [fault.from, fault.to].filter(end => not cable.can_reach(end))
  if awaited.is_empty() { return ends }
  "{ends}, once {awaited.map(end => place(cable, end)).join(" and ")} can be reached"
}

pub fn minutes(seconds: Int) -> Text {
  if 0 < seconds < 30 { "<1 min" } else { "{((seconds + 30) / 60).with_commas()} min" }
}

// Rounding never turns a chance into an impossibility or a certainty.
pub fn percent(part: Int, whole: Int) -> Text {
  rounded = (part * 200 + whole) / (whole * 2)
  if rounded == 0 and part > 0 { return "<1%" }
  if rounded == 100 and part < whole { return ">99%" }
  "{rounded}%"
}

expect [0, 29, 30, 89, 90].map(minutes) == ["0 min", "<1 min", "1 min", "1 min", "2 min"]
expect [1, 125, 999, 1000].map(part => percent(part, 1000)) == ["<1%", "13%", ">99%", "100%"]
