// The safety advice, and all that the verdict on a bypass says. The page and the report only place
// these sentences, so when each one is given is decided here.
import ./cable { Cable }
import ./job { Job, Offer, Repair }
import ./stretch { Stretch }
import ./words { between, minutes, place }

// A spare's test doesn't strap the button's wire, so this stays until a box has been tested.
pub fn first_warning_at_box(job: Job) -> Text? {
  if not job.results.is_empty() { return none }
  "First disconnect the cable, prove it dead, and strap the button's wire to ground at both ends."
}

pub fn first_warning_for_spare(job: Job) -> Text? {
  if not job.results.is_empty() or not job.spare_results.is_empty() { return none }
  "First disconnect the cable, and prove it dead."
}

// Any spare that has passed may be in use by now, even if its test is doubted or it isn't listed.
pub fn reconnection_warning_at_box(job: Job) -> Text? {
  if not job.spare_results.any(it => it.is_good) { return none }
  "If the cable has been reconnected, first disconnect it and prove it dead. Before a test at a box, take out any bypass and put the straps back."
}

// While the search goes on, the warning has already come with the box that's requested.
pub fn reconnection_warning_for_spare(job: Job, repair: Repair) -> Text? {
  if repair.is_searching or not repair.needs_spare_test() { return none }
  reconnection_warning_at_box(job)
}

// A conflict's checks would have her meter and splice again at the boxes that she has tested.
pub fn lane_warning_for_conflict(job: Job) -> Text? {
  has_tested_in_lane = job.readings().any(it => job.cable.box_at(it.box)?.access == :in_lane)
  if not job.cable.has_no_closures or not has_tested_in_lane { return none }
  "Leave any box in a lane out of these checks today."
}

// The verdict opens with this, and goes on with what the functions below give, in their order.
pub fn verdict(job: Job, repair: Repair) -> Text {
  claim result.starts_with("No.") == (repair.verdict is :impossible)

  ends = between(job.cable, repair.ends())
  match repair.verdict {
    :proposed(offer) if offer.is_proven => "Yes. {offer.wire} tested good {ends}."
    :proposed(offer) => "Not known yet. Test {offer.wire} {ends}."
    :list_spares => "Not known yet. No spare wire is listed."
    :find_span_first => "Not known yet. Find the faulty span first."
    :impossible => "No. Every spare has failed {ends}."
  }
}

pub fn bypass_time(offer: Offer) -> Text {
  time = minutes(offer.seconds)
  if offer.is_proven { "About {time}." } else { "About {time} if the spare passes." }
}

// What has to be done before she can splice at the two ends.
pub fn obstacles(job: Job, ends: Stretch) -> Text {
  // The harm would be to send one worker to a box in a lane.
  claim every end in [ends.from, ends.to] {
    if job.cable.box_at(end)?.access == :in_lane {
      result.contains("There's a lane to close at box {end}.")
        or result.contains("Box {end} is in a lane, and this time assumes that it's still closed.")
    }
  }

  sentences = [ends.from, ends.to].filter_map(end => obstacle(job, end))
  if sentences.is_empty() {
    "There's no lane to close or lid to free."
  } else {
    sentences.join(" ")
  }
}

fn obstacle(job: Job, end: Size) -> Text? {
  box = try job.cable.box_at(end)
  match (box.access, job.is_open(end)) {
    (:in_lane, false) => "There's a lane to close at box {end}."
    // She's at that box and has tested it, but that may have been yesterday.
    (:in_lane, true) => "Box {end} is in a lane, and this time assumes that it's still closed."
    (:buried, false) => "There's a lid to free at box {end}."
    (:buried, true) | (:sidewalk, _) => none
  }
}

// A bypass that works can hide that the cable's fault is still to be traced.
pub fn caveat(repair: Repair) -> Text? {
  if repair.is_searching and repair.is_proven() {
    "The faulty span hasn't been found."
  } else {
    none
  }
}

// What she's to do about the verdict.
pub fn next_action(cable: Cable, repair: Repair) -> Text {
  match repair.verdict {
    :proposed(offer) if offer.is_proven => {
      (from, to) = (place(cable, offer.ends.from), place(cable, offer.ends.to))
      "Splice it in at {from} and at {to}. Leave the broken length disconnected, take off the straps, reconnect the cable, and try the button."
    }
    :proposed(_) => "Strap it to ground at one end, and meter it from the other. It's good if it reads continuous, and then open once the strap is off."
    :list_spares if repair.is_searching => "List the cable's spare wires."
    :list_spares => "List the cable's spare wires. If it has none, repair or replace the cable {repair_extent(cable, repair.fault)}."
    :find_span_first => "A shorter bypass may yet work."
    :impossible => "Repair or replace the cable {repair_extent(cable, repair.fault)}."
  }
}

// Unlike a bypass, a repair doesn't go past a box that can't be reached. It waits for it.
fn repair_extent(cable: Cable, fault: Stretch) -> Text {
  ends = "from {place(cable, fault.from)} to {place(cable, fault.to)}"
  awaited = [fault.from, fault.to].filter(end => not cable.can_reach(end))
  if awaited.is_empty() { return ends }
  "{ends}, once {awaited.map(end => place(cable, end)).join(" and ")} can be reached"
}
