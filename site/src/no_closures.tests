// A day on which no lane can be closed. In the example, boxes 6 and 9 are in lanes.
import test_tabs { BrowserTab, css, open_tab }
import ./steps {
  advice, bypass_time, chances, find_by_the_lane, narrow, record_at, record_spare,
  record_spare_over, set_access, set_minutes, start_job, time_to_finish, toggle_unreachable,
  verdict,
}

with test_tabs

const no_closures = "No lane closures today"

fn note(tab: BrowserTab) -> Text { tab.texts(css(".left-out")).join("") }

fn drawn_unreachable(tab: BrowserTab) -> List<Text> { tab.texts(css(".unreachable .pit")) }

fn reopen_buttons(tab: BrowserTab) -> Int { tab.count(css("button", text: "Reachable now")) }

// How often the box is under "Why this box?", at a spare's ends, and in the dialog for another box.
fn offers(tab: BrowserTab, title: Str) -> List<Int> {
  tab.click("Record a test at another box")
  lists = [".comparison td button", ".bypass option", "dialog option"]
  counts = lists.map(list => tab.texts(css(list)).count(it => it == title))
  tab.click("Cancel")
  counts
}

test "the boxes in lanes are left out while it's ticked, and come back when it isn't" {
  tab = open_tab("/")
  in_lanes = ["Box 6 · Mill St turn lane", "Box 9 · Depot driveway"]
  for label in ["Why this box?", "Bypass it now?"] { tab.click(label) }
  expect not tab.is_checked(no_closures) and note(tab) == ""

  tab.click(no_closures)
  expect note(tab) == "Leaves out 2 boxes in lanes."
  expect advice(tab) == "Box 8 · New hydrant" and time_to_finish(tab) == "27 min"
  expect drawn_unreachable(tab) == ["6", "9"] and reopen_buttons(tab) == 0
  for title in in_lanes { expect offers(tab, title) == [0, 0, 0] }
  expect offers(tab, "Box 4 · Library lawn") == [1, 2, 1]

  tab.click(no_closures)
  expect advice(tab) == "Box 8 · New hydrant" and time_to_finish(tab) == "32 min"
  expect note(tab) == "" and drawn_unreachable(tab) == []
  for title in in_lanes { expect offers(tab, title) == [1, 2, 1] }
}

test "a search that only a box in a lane could narrow ends, and goes on once it's unticked" {
  tab = open_tab("/")
  narrow(tab)
  tab.click(no_closures)
  expect advice(tab) == "The break is between box 8 and box 10"
  expect chances(tab) == "- - - - - - - - 23% 77% - - -"
  expect verdict(tab) == "Not known yet. Test Orange between box 8 and box 10."
  expect bypass_time(tab) == "About 29 min if the spare passes."
  for _ in 0..2 { record_spare(tab, "Failed") }
  expect verdict(tab) == "No. Every spare has failed between box 8 and box 10."

  tab.click(no_closures)
  expect advice(tab) == "Box 9 · Depot driveway" and time_to_finish(tab) == "32 min"
  expect verdict(tab) == "Not known yet. Find the faulty span first."
}

test "a bypass to the box in a lane that she's at is withdrawn, and Undo brings it back" {
  tab = open_tab("/")
  find_by_the_lane(tab)
  record_spare_over(tab, "Blue", "8", "9", "Good")
  expect verdict(tab) == "Yes. Blue tested good between box 8 and box 9."
  expect bypass_time(tab) == "About 21 min." and tab.count(css(".jumper")) == 1
  results = tab.texts(css(".results li"))

  tab.click(no_closures)
  expect tab.value("You are at") == "9" and advice(tab) == "The break is between box 8 and box 9"
  expect verdict(tab) == "Not known yet. Test Orange between box 8 and box 10."
  expect bypass_time(tab) == "About 30 min if the spare passes." and tab.count(css(".jumper")) == 0
  expect tab.texts(css(".results li")) == results

  tab.click("Undo")
  expect not tab.is_checked(no_closures)
  expect verdict(tab) == "Yes. Blue tested good between box 8 and box 9."
  tab.click("Redo")
  tab.click(no_closures)
  tab.click("Undo")
  expect tab.is_checked(no_closures)
}

test "a box that's moved into a lane is left out at once" {
  tab = open_tab("/")
  tab.click(no_closures)
  set_access(tab, 8, "In a traffic lane")
  expect note(tab) == "Leaves out 3 boxes in lanes."
  expect advice(tab) == "Box 7 · Bakery" and time_to_finish(tab) == "25 min"
}

test "a box comes back when it's no longer in a lane, and not when a closure takes no time" {
  tab = open_tab("/")
  narrow(tab)
  tab.click(no_closures)
  set_minutes(tab, "Extra minutes to close a lane", 0)
  expect advice(tab) == "The break is between box 8 and box 10"
  set_access(tab, 9, "Buried or stuck lid")
  expect note(tab) == "Leaves out 1 box in a lane."
  expect advice(tab) == "Box 9 · Depot driveway" and time_to_finish(tab) == "17 min"
  set_access(tab, 6, "In the sidewalk")
  expect note(tab) == "No box is in a lane."
}

test "her own mark on a box in a lane is neither lifted by it nor lifts it" {
  tab = open_tab("/")
  toggle_unreachable(tab, 9)
  tab.click(no_closures)
  expect note(tab) == "Leaves out 2 boxes in lanes." and reopen_buttons(tab) == 1
  tab.click(no_closures)
  expect drawn_unreachable(tab) == ["9"]

  tab.click(no_closures)
  tab.click("Reachable now: box 9")
  expect drawn_unreachable(tab) == ["6", "9"] and reopen_buttons(tab) == 0
  tab.click("Describe the cable")
  expect not tab.is_checked("Unreachable: box 9")
}

test "if every box is in a lane, there's no box to record a test at" {
  tab = open_tab("/")
  start_job(tab, 1)
  set_access(tab, 1, "In a traffic lane")
  expect tab.is_visible("Record a test at another box")
  tab.click(no_closures)
  expect advice(tab) == "Any break is between the cabinet and the button"
  expect not tab.is_visible("Record a test at another box")
}

test "a reading that she's entering at a box in a lane goes when another tab ticks it" {
  tab = open_tab("/")
  tab.click("Record a test at another box")
  tab.type("Tested at", "Box 6 · Mill St turn lane")
  expect tab.count(css("dialog form")) == 1
  open_tab("/").click(no_closures)
  expect (tab.value("Tested at"), tab.count(css("dialog form"))) == ("", 0)
}

test "the checks for a conflict don't send her back to a box in a lane" {
  (box, is_in_lane) = each(("Box 6 · Mill St turn lane", true), ("Box 7 · Bakery", false))
  caution = "Leave any box in a lane out of these checks today."
  tab = open_tab("/")
  record_at(tab, box, "continuous", "continuous")
  expect not tab.is_visible(caution)
  tab.click(no_closures)
  expect advice(tab) == "One break can't explain these results"
  expect tab.is_visible(caution) == is_in_lane
}
