import test_tabs { open_tab }
import ./steps { bypass_time, narrow, obstacles, record, record_spare, set_minutes, start_job }

with test_tabs

test "a bypass takes a test and a walk less once it's proven, and has no time if there's none" {
  tab = open_tab("/")
  narrow(tab)
  record(tab, "open", "continuous")

  // That's 45 seconds each way, two splices and a test. Box 9 is in a lane, but it's open.
  expect bypass_time(tab) == "About 28 min if the spare passes."
  expect obstacles(tab) == "There's no lane to close or lid to free."
  record_spare(tab, "Good")
  expect bypass_time(tab) == "About 21 min."
  set_minutes(tab, "Minutes to splice a spare at one end", 3)
  expect bypass_time(tab) == "About 7 min."

  tab.click("Remove spare test 1")
  for _ in 0..2 { record_spare(tab, "Failed") }
  expect bypass_time(tab) == "" and obstacles(tab) == ""
}

test "each end's lid or lane is named and counted, unless she's at that box and has tested it" {
  tab = open_tab("/")
  start_job(tab, 2)
  tab.click("Describe the cable")
  tab.type("Spare wires in the cable", "Red,")
  for end in ["box 1", "the button"] { tab.type("Length before {end}", "3000") }
  tab.type("Access to box 1", "Buried or stuck lid")
  tab.type("Access to box 2", "In a traffic lane")
  tab.click("Find the break")
  record(tab, "continuous", "open")
  record(tab, "open", "continuous")
  expect obstacles(tab) == "There's a lid to free at box 1."
  expect bypass_time(tab) == "About 37 min if the spare passes."

  tab.type("You are at", "Box 1")
  expect obstacles(tab) == "There's a lane to close at box 2."
  expect bypass_time(tab) == "About 52 min if the spare passes."
}
