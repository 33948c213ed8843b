// How the page and the report name places, write figures, and describe the results and the fault.
// The safety advice and the bypass's verdict are in instructions.stet.
import ./bypass { SpareTest }
import ./cable { Cable }
import ./job { Job }
import ./readings { Conflict, Reading, suspects }
import ./span { Unit }
import ./stretch { Stretch }

// A point's name inside a sentence, such as "box 3" or "the cabinet".
pub fn place(cable: Cable, point: Size) -> Text {
  match cable.place_at(point) {
    :cabinet => "the cabinet"
    :box(_) => "box {point}"
    :button => "the button"
  }
}

// A point's name where it stands alone, such as "Box 3 · Bus shelter".
pub fn title(cable: Cable, point: Size) -> Text {
  box = cable.box_at(point) else return if point == 0 { "Cabinet" } else { "Button" }
  if box.landmark.is_blank() { "Box {point}" } else { "Box {point} · {box.landmark.trim()}" }
}

pub fn between(cable: Cable, stretch: Stretch) -> Text {
  "between {place(cable, stretch.from)} and {place(cable, stretch.to)}"
}

pub fn length(amount: Int, unit: Unit) -> Text { "{amount.with_commas()} {unit.symbol}" }

pub fn distance(cable: Cable, from: Size, to: Size) -> Text {
  length(cable.distance(from, to), cable.unit)
}

pub fn way(cable: Cable, from: Size, to: Size) -> Text {
  if from == to { return "you're already there" }
  "{distance(cable, from, to)} toward the {if to < from { "cabinet" } else { "button" }}"
}

// What a day with no lane closures does to this cable.
pub fn left_out(cable: Cable) -> Text {
  count = cable.boxes.count(box => box.access == :in_lane)
  if count == 0 { return "No box is in a lane." }
  "Leaves out {count.with_noun("box in a lane", "boxes in lanes")}."
}

pub fn reading(taken: Reading) -> Text {
  match (taken.toward_cabinet, taken.toward_button) {
    (:continuous, :open) => "Continuous to the cabinet, open to the button"
    (:open, :continuous) => "Open to the cabinet, continuous to the button"
    (:open, :open) => "Open both ways"
    (:continuous, :continuous) => "Continuous both ways"
  }
}

// What one reading added to those before it.
pub fn effect(cable: Cable, taken: [Reading], index: Size) -> Text {
  before = suspects(cable.span_count(), taken[..index]).span_count()
  after = suspects(cable.span_count(), taken[..index + 1]).span_count()
  if after == before { return "Cleared nothing new" }
  "Cleared {(before - after).with_noun("span", "spans")}, leaving {after}"
}

pub fn conflict(found: Conflict) -> Text {
  match found {
    :open_both_ways(box) =>
      "The wire is open both ways from box {box}. That takes a break on each side of it."
    :continuous_both_ways(box) =>
      "The wire is continuous both ways from box {box}. That leaves no span to be broken."
    :disagreement(before, beyond) =>
      "One result puts the break before box {before}, and another puts it beyond box {beyond}."
  }
}

// Until there's a result, nothing shows that the cable is broken at all.
pub fn finding(job: Job, fault: Stretch) -> Text {
  "{if job.results.is_empty() { "Any" } else { "The" }} break is {between(job.cable, fault)}"
}

pub fn extent(cable: Cable, fault: Stretch) -> Text {
  (from, to) = (title(cable, fault.from), title(cable, fault.to))
  "{from} → {to}, {distance(cable, fault.from, fault.to)} of cable"
}

pub fn spare_test(cable: Cable, taken: SpareTest) -> Text {
  "{if taken.is_good { "Good" } else { "Failed" }} {between(cable, taken.over)}"
}

pub fn minutes(seconds: Int) -> Text {
  if 0 < seconds < 30 { "<1 min" } else { "{((seconds + 30) / 60).with_commas()} min" }
}

// Rounding never turns a chance into an impossibility or a certainty.
pub fn percent(part: Int, whole: Int) -> Text {
  rounded = (part * 200 + whole) / (whole * 2)
  if rounded == 0 and part > 0 { return "<1%" }
  if rounded == 100 and part < whole { return ">99%" }
  "{rounded}%"
}

expect [0, 29, 30, 89, 90].map(minutes) == ["0 min", "<1 min", "1 min", "1 min", "2 min"]
expect [1, 125, 999, 1000].map(part => percent(part, 1000)) == ["<1%", "13%", ">99%", "100%"]
