import test_tabs { BrowserTab, css, open_tab }
import ./small_jobs { show, suspecting, test_spare }
import ./steps {
  advice, badges, bypass_time, find_by_the_lane, obstacles, record_spare_over, set_minutes,
  toggle_unreachable, verdict,
}

with test_tabs

const closing_lane = "Extra minutes to close a lane"
const wider_is_quicker = "These wider ends are quicker than a bypass between box 8 and box 9, the nearest places that can be reached."

fn found() -> BrowserTab {
  tab = open_tab("/")
  find_by_the_lane(tab)
  tab
}

fn reasons(tab: BrowserTab) -> List<Text> { tab.texts(css(".proposal > p")) }

test "once she has left the box in the lane, wider ends are proposed while they're quicker" {
  tab = found()
  expect verdict(tab) == "Not known yet. Test Orange between box 8 and box 9."
  expect bypass_time(tab) == "About 28 min if the spare passes." and reasons(tab) == []

  tab.type("You are at", "Box 8 · New hydrant")
  expect verdict(tab) == "Not known yet. Test Orange between box 8 and box 10."
  expect bypass_time(tab) == "About 29 min if the spare passes."
  expect reasons(tab) == [wider_is_quicker]
  expect advice(tab) == "The break is between box 8 and box 9"
  expect (tab.value("Tested from"), tab.value("Tested to")) == ("8", "10")

  set_minutes(tab, closing_lane, 2)
  expect verdict(tab) == "Not known yet. Test Orange between box 8 and box 10."
  set_minutes(tab, closing_lane, 1)
  expect verdict(tab) == "Not known yet. Test Orange between box 8 and box 9."
}

test "a proven bypass comes before a quicker one that isn't" {
  tab = found()
  tab.type("You are at", "Box 8 · New hydrant")
  record_spare_over(tab, "Blue", "8", "9", "Good")
  expect verdict(tab) == "Yes. Blue tested good between box 8 and box 9."
  expect bypass_time(tab) == "About 46 min."
    and obstacles(tab) == "There's a lane to close at box 9."
  expect badges(tab) == ["Orange: not proven", "Blue: good"]

  record_spare_over(tab, "Orange", "Cabinet", "Button", "Good")
  expect verdict(tab) == "Yes. Orange tested good between box 8 and box 10."
  expect bypass_time(tab) == "About 22 min."
  expect obstacles(tab) == "There's no lane to close or lid to free."
  expect badges(tab) == ["Orange: good", "Blue: not proven"]
  expect tab.has_text(css(".verdict"), "Splice it in at box 8 and at box 10.")
}

test "of bypasses that take the same time, the shortest is proposed" {
  tab = found()
  set_minutes(tab, closing_lane, 0)
  record_spare_over(tab, "Orange", "Cabinet", "Button", "Good")
  tab.type("You are at", "Button")
  expect verdict(tab) == "Yes. Orange tested good between box 8 and box 9."
  expect bypass_time(tab) == "About 23 min."
    and obstacles(tab) == "There's a lane to close at box 9."
}

test "of two that are as quick and as short, the one nearer the cabinet beats the first spare" {
  var job = Job.blank("", 4, 60, :meters)
  job.set_spares(["Red", "Blue"])
  for box_id in [2, 3] { job.change_box(box_id, box => box.access = :in_lane) }

  // Each needs one closure. Red starts a minute's walk further on, and Blue has a minute's lid.
  job.record_spare(SpareResult { wire: "Red", from: :box(2), to: :box(4), is_good: true })
  job.record_spare(SpareResult { wire: "Blue", from: :box(1), to: :box(3), is_good: true })
  job.change_box(1, box => box.access = :buried)
  job.change_timings(it => it.freeing_lid = 1)
  repair = job.repair(Stretch { from: 2, to: 3 })
  expect repair.verdict is :proposed(Offer { wire: "Blue", is_proven: true, .. })
  expect repair.ends() == Stretch { from: 1, to: 3 }
  job.change_timings(it => it.freeing_lid = 2)
  expect job.repair(Stretch { from: 2, to: 3 }).verdict
    is :proposed(Offer { wire: "Red", is_proven: true, .. })
}

test "a failure over the wider ends leaves the nearer ones to be tried" {
  tab = found()
  tab.type("You are at", "Box 8 · New hydrant")
  record_spare_over(tab, "Orange", "8", "10", "Failed")
  expect verdict(tab) == "Not known yet. Test Blue between box 8 and box 10."
  record_spare_over(tab, "Blue", "8", "10", "Failed")
  expect verdict(tab) == "Not known yet. Test Orange between box 8 and box 9."
  expect bypass_time(tab) == "About 53 min if the spare passes."
}

test "a test that's short of the wider ends isn't warned against if it covers the gap" {
  tab = found()
  tab.type("You are at", "Box 8 · New hydrant")
  tab.type("Tested to", "9")
  expect not tab.is_visible("That doesn't cover the whole gap.")
  tab.type("Tested to", "7")
  expect tab.is_visible("That doesn't cover the whole gap.")
}

test "both reasons are given if the ends pass an unreachable box and then a slow one" {
  tab = found()
  for number in [7, 8] { toggle_unreachable(tab, number) }
  expect verdict(tab) == "Not known yet. Test Orange between box 5 and box 9."
  expect reasons(tab) == [
    "The gap is wider than the fault, because a box beside it is unreachable.",
    "These wider ends are quicker than a bypass between box 6 and box 9, the nearest places that can be reached.",
  ]
}

// Each sentence on the page that has her repair the cable.
fn repairs(tab: BrowserTab) -> List<Text> {
  tab.texts(css("main p")).filter(it => it.lower_ascii().contains("repair or replace"))
}

test "the repair is of the faulty span alone, and waits for an end that can't be reached" {
  tab = found()
  for wire in ["Orange", "Blue"] { record_spare_over(tab, wire, "8", "9", "Failed") }
  expect repairs(tab) == ["Repair or replace the cable from box 8 to box 9."]
  tab.click("No lane closures today")
  expect verdict(tab) == "No. Every spare has failed between box 8 and box 10."
  expect repairs(tab)
    == ["Repair or replace the cable from box 8 to box 9, once box 9 can be reached."]
  toggle_unreachable(tab, 8)
  expect verdict(tab) == "No. Every spare has failed between box 7 and box 10."
  expect repairs(tab)
    == ["Repair or replace the cable from box 8 to box 9, once box 8 and box 9 can be reached."]
  for wire in ["Orange", "Blue"] { tab.click("Remove: {wire}") }
  expect repairs(tab) == [
    "List the cable's spare wires. If it has none, repair or replace the cable from box 8 to box 9, once box 8 and box 9 can be reached.",
  ]
}

test "a repair names just the spans that no result has cleared, whichever boxes are out of reach" {
  set_time_limit(120s)
  (has_spares, is_by_lanes) = (each(false, true), each(false, true))
  names = ["the cabinet", "box 1", "box 2", "box 3", "the button"]
  tab = open_tab("/")
  for (from, to) in [(0, 1), (1, 2), (3, 4), (0, 2), (1, 3), (1, 4), (0, 4)] {
    for pattern in 0..8 {
      lost = [1, 2, 3].filter(box => (pattern >> (box - 1)) % 2 == 1)
      var job = suspecting(from, to)
      for wire in ["Red", "Blue"] { test_spare(edit job, wire, from, to, false) }
      if not has_spares { job.set_spares([]) }
      job.set_no_closures(is_by_lanes)
      for box in lost {
        if is_by_lanes {
          job.change_box(box, it => it.access = :in_lane)
        } else {
          job.set_marked(box, true)
        }
      }

      show(tab, job)
      if lost.count(box => from < box < to) < to - from - 1 {
        expect advice(tab).starts_with("Box") and repairs(tab) == []
        continue
      }

      wait = match (lost.has(from), lost.has(to)) {
        (false, false) => ""
        (true, false) => ", once box {from} can be reached"
        (false, true) => ", once box {to} can be reached"
        (true, true) => ", once box {from} and box {to} can be reached"
      }

      start = if has_spares {
        "Repair"
      } else {
        "List the cable's spare wires. If it has none, repair"
      }

      expect repairs(tab)
        == ["{start} or replace the cable from {names[from]} to {names[to]}{wait}."]
    }
  }
}
