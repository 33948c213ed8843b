import test_tabs { BrowserTab, open_tab }
import ./cable { Access, Timings }
import ./job { Job }
import ./small_jobs { show, suspecting, test_spare }
import ./steps {
  bypass_time, find_by_the_lane, find_the_break, obstacles, record, record_spare, report,
  set_access, set_minutes, start_job,
}

with test_tabs

const still_closed = "Box 9 is in a lane, and this time assumes that it's still closed."

test "a bypass takes a test and a walk less once it's proven, and has no time if there's none" {
  tab = open_tab("/")
  find_by_the_lane(tab)

  // That's 45 seconds each way, two splices and a test. Box 9 is in a lane, but it's open.
  expect bypass_time(tab) == "About 28 min if the spare passes."
  expect obstacles(tab) == still_closed
  record_spare(tab, "Good")
  expect bypass_time(tab) == "About 21 min."
  set_minutes(tab, "Minutes to splice a spare at one end", 3)
  expect bypass_time(tab) == "About 7 min."

  tab.click("Remove spare test 1")
  for _ in 0..2 { record_spare(tab, "Failed") }
  expect bypass_time(tab) == "" and obstacles(tab) == ""
}

test "each end's lid or lane is counted, unless she's at that box and has tested it" {
  tab = open_tab("/")
  start_job(tab, 2)
  tab.click("Describe the cable")
  tab.type("Spare wires in the cable", "Red,")
  for end in ["box 1", "the button"] { tab.type("Length before {end}", "3000") }
  set_access(tab, 1, "Buried or stuck lid")
  set_access(tab, 2, "In a traffic lane")
  record(tab, "continuous", "open")
  record(tab, "open", "continuous")
  expect obstacles(tab)
    == "There's a lid to free at box 1. Box 2 is in a lane, and this time assumes that it's still closed."
  expect bypass_time(tab) == "About 37 min if the spare passes."

  tab.type("You are at", "Box 1")
  expect obstacles(tab) == "There's a lane to close at box 2."
  expect bypass_time(tab) == "About 52 min if the spare passes."
}

// The report has the time on one line, and the sentences on the next.
fn expect_both_to_say(tab: BrowserTab, time: Str, sentences: Str) {
  expect bypass_time(tab) == time and obstacles(tab) == sentences
  expect report(tab).contains("\n{time}\n{sentences}\n")
}

test "the page and the report say that an end is in a lane, even while she's at it" {
  tab = open_tab("/")
  find_by_the_lane(tab)
  record_spare(tab, "Good")
  expect_both_to_say(tab, "About 21 min.", still_closed)
  tab.type("You are at", "Cabinet")
  expect_both_to_say(tab, "About 51 min.", "There's a lane to close at box 9.")
  tab.reload()
  tab.type("You are at", "Box 9 · Depot driveway")
  expect_both_to_say(tab, "About 21 min.", still_closed)

  set_access(tab, 8, "Buried or stuck lid")
  expect_both_to_say(tab, "About 31 min.", "There's a lid to free at box 8. {still_closed}")
}

test "the report also says when there's no lane or lid" {
  tab = open_tab("/")
  find_the_break(tab)
  record_spare(tab, "Good")
  expect_both_to_say(tab, "About 21 min.", "There's no lane to close or lid to free.")
}

// What README.md has the page say of one end. The boxes' ids are their numbers.
fn sentence_for(job: Job, end: Size) -> Text? {
  is_open = job.standing == :box(end) and job.results.any(it => it.box_id == end)
  match (job.cable.box_at(end)?.access, is_open) {
    (some(:in_lane), true) =>
      "Box {end} is in a lane, and this time assumes that it's still closed."
    (some(:in_lane), false) => "There's a lane to close at box {end}."
    (some(:buried), false) => "There's a lid to free at box {end}."
    else => none
  }
}

test "both say the same of each end, whatever its access is and wherever she stands" {
  set_time_limit(120s)

  // With box 2 unreachable, the bypass ends at box 3, which has no result.
  (to, is_box_2_marked) = each((2, false), (2, true), (3, false))
  is_proven = each(false, true)
  var job = suspecting(1, to)
  job.set_marked(2, is_box_2_marked)
  if is_proven { test_spare(edit job, "Red", 0, 4, true) }

  // With no minutes for a lane or a lid, nothing is gained by going past one.
  job.change_timings(it => it = Timings { closing_lane: 0, freeing_lid: 0 })
  far_end = if is_box_2_marked { 3 } else { to }
  tab = open_tab("/")
  for near in Access.all {
    for far in Access.all {
      job.change_box(1, box => box.access = near)
      job.change_box(far_end, box => box.access = far)
      for point in [0, 1, far_end] {
        job.stand_at(job.cable.place_at(point))
        show(tab, job)
        said = [1, far_end].filter_map(end => sentence_for(job, end)).join(" ")
        expected = if said.is_empty() { "There's no lane to close or lid to free." } else { said }
        expect_both_to_say(tab, bypass_time(tab), expected)
      }
    }
  }
}
