import test_tabs { BrowserTab, css, open_tab }
import ./steps {
  badges, bypass_time, entered, find_by_the_lane, find_the_break, narrow, record, record_at,
  record_spare, record_spare_over, remove_box, report, result_titles, set_minutes, skip, start_job,
  toggle_unreachable, verdict,
}

with test_tabs

test "the spares are requested in turn, until one tests good" {
  tab = open_tab("/")
  find_the_break(tab)
  expect verdict(tab) == "Not known yet. Test Orange between box 7 and box 8."
  record_spare(tab, "Failed")
  expect verdict(tab) == "Not known yet. Test Blue between box 7 and box 8."
  expect tab.is_disabled("Record spare")
  record_spare(tab, "Good")
  expect verdict(tab) == "Yes. Blue tested good between box 7 and box 8."
  expect tab.has_text(css(".verdict"), "Splice it in at box 7 and at box 8.")
  expect badges(tab) == ["Orange: failed", "Blue: good"]

  tab.click("Remove spare test 2")
  record_spare(tab, "Failed")
  expect verdict(tab) == "No. Every spare has failed between box 7 and box 8."
}

test "with no spare listed, she's asked to list them, and isn't told No" {
  tab = open_tab("/")
  start_job(tab, 1)
  record(tab, "open", "continuous")
  expect verdict(tab) == "Not known yet. No spare wire is listed."
  expect report(tab).contains("\nBypass: {verdict(tab)}\n")
  expect tab.texts(css(".verdict p")) == [
    "List the cable's spare wires. If it has none, repair or replace the cable from the cabinet to box 1.",
  ]

  expect tab.count(css(".verdict.no, .verdict.yes")) == 0
  tab.type("Spare wires in the cable", "Red,")
  expect verdict(tab) == "Not known yet. Test Red between the cabinet and box 1."
  record_spare(tab, "Failed")
  expect verdict(tab) == "No. Every spare has failed between the cabinet and box 1."
  expect tab.count(css(".verdict.no")) == 1
}

test "a good test that misses the gap gives no bypass, and one over the whole cable does" {
  tab = open_tab("/")
  find_the_break(tab)
  tab.type("Tested to", "Cabinet")
  expect tab.is_visible("That doesn't cover the whole gap.")
  record_spare(tab, "Good")
  expect tab.is_visible("Good between the cabinet and box 7")
  expect verdict(tab) == "Not known yet. Test Orange between box 7 and box 8."

  tab.type("Spare", "Blue")
  tab.type("Tested from", "Button")
  tab.type("Tested to", "Cabinet")
  record_spare(tab, "Good")
  expect verdict(tab) == "Yes. Blue tested good between box 7 and box 8."
}

test "a contradiction that takes three tests to show doesn't cast doubt on a spare" {
  tab = open_tab("/")
  find_the_break(tab)
  record_spare_over(tab, "Orange", "6", "9", "Failed")
  record_spare_over(tab, "Orange", "5", "8", "Good")
  record_spare_over(tab, "Orange", "7", "10", "Good")
  expect verdict(tab) == "Yes. Orange tested good between box 7 and box 8."
  expect bypass_time(tab) == "About 21 min."
}

test "a spare's test needs two different places that can be reached" {
  tab = open_tab("/")
  narrow(tab)
  skip(tab)
  expect verdict(tab) == "Not known yet. Test Orange between box 8 and box 10."
  expect tab.count(css(".bypass option[value='8']")) == 2
  expect tab.count(css(".bypass option[value='9']")) == 0
  tab.type("Outcome", "Good")
  tab.type("Tested to", "Box 8 · New hydrant")
  expect tab.is_disabled("Record spare")
}

test "while a box at the gap's end is unreachable, a failure stands and a good test falls short" {
  // Boxes 6 and 9 are in lanes, so it's quicker to go past them.
  (box, ends) = each((7, "box 5 and box 8"), (8, "box 7 and box 10"))
  tab = open_tab("/")
  find_the_break(tab)
  record_spare(tab, "Failed")
  record_spare(tab, "Good")
  toggle_unreachable(tab, box)
  tab.reload()
  expect badges(tab) == ["Orange: failed", "Blue: not proven"]
  expect verdict(tab) == "Not known yet. Test Blue between {ends}."
  expect tab.texts(css(".results li span"))[2..]
    == ["Failed between box 7 and box 8", "Good between box 7 and box 8"]

  toggle_unreachable(tab, box)
  expect verdict(tab) == "Yes. Blue tested good between box 7 and box 8."
}

test "a bypass is withdrawn when its spare is taken off the list" {
  tab = open_tab("/")
  find_the_break(tab)
  record_spare(tab, "Failed")
  record_spare(tab, "Good")
  tab.click("Remove: Blue")
  expect verdict(tab) == "No. Every spare has failed between box 7 and box 8."
}

test "the spare that she chose is the one that's recorded, though she walked to its other end" {
  tab = open_tab("/")
  find_the_break(tab)
  tab.type("Spare", "Blue")
  tab.type("You are at", "Box 8 · New hydrant")
  record_spare(tab, "Good")
  expect verdict(tab) == "Yes. Blue tested good between box 7 and box 8."
}

// Blue failed between boxes 3 and 10, which is not the test that was asked for.
fn enter_own_test() -> BrowserTab {
  tab = open_tab("/")
  find_the_break(tab)
  set_minutes(tab, "Extra minutes to close a lane", 0)
  toggle_unreachable(tab, 8)
  tab.type("Spare", "Blue")
  tab.type("Outcome", "Failed")
  tab.type("Tested from", "Box 3 · Bus shelter")
  tab.type("Tested to", "Box 10 · Creek culvert")
  tab
}

type Interruption = walk | reopen_box | add_spare | remove_spare | test_box | undo | renumber

test "nothing that happens meanwhile changes a spare's test that she's entering" {
  (tab, interruption) = (enter_own_test(), each(Interruption.all))
  match interruption {
    :walk => tab.type("You are at", "Button")
    :reopen_box => tab.click("Reachable now: box 8")
    :add_spare => tab.type("Spare wires in the cable", "Core 7,")
    :remove_spare => tab.click("Remove: Orange")
    :test_box => record_at(tab, "Box 2 · Pharmacy", "continuous", "open")
    :undo => tab.click("Undo")
    :renumber => remove_box(open_tab("/"), 5)
  }

  expect entered(tab) == ["Blue", "failed", "3", if interruption == :renumber { "9" } else { "10" }]
}

test "the whole form starts over if its spare or one of its ends can't be chosen any more" {
  tab = enter_own_test()
  match each("spare", "unreachable", "removed") {
    "spare" => tab.click("Remove: Blue")
    "unreachable" => toggle_unreachable(open_tab("/"), 3)
    else => remove_box(open_tab("/"), 10)
  }

  expect entered(tab) == ["Orange", "", "7", "9"]
}

test "a form that she hasn't touched follows the test that's asked for" {
  tab = open_tab("/")
  find_the_break(tab)
  toggle_unreachable(tab, 8)
  tab.click("Remove: Orange")
  tab.click("Reachable now: box 8")
  expect entered(tab) == ["Blue", "", "7", "8"]
}

test "she's told to prove the cable dead before a spare's test that's the job's first" {
  tab = open_tab("/")
  start_job(tab, 1)
  toggle_unreachable(tab, 1)
  tab.type("Spare wires in the cable", "Core 7,")
  expect tab.has_text(css(".verdict"), "Strap it to ground")
  expect tab.has_text(css("main"), "prove it dead")
}

fn read_back(tab: BrowserTab) -> Text { tab.texts(css(".read-back")).join("") }

test "the form reads back what it will record, once it has an outcome and two places" {
  tab = open_tab("/")
  find_by_the_lane(tab)
  expect read_back(tab) == ""
  tab.type("You are at", "Box 8 · New hydrant")
  tab.type("Outcome", "Good")
  expect read_back(tab) == "Orange: Good between box 8 and box 10"
  tab.type("Tested to", "9")
  expect read_back(tab) == "Orange: Good between box 8 and box 9"
  tab.type("Tested from", "10")
  tab.type("Outcome", "Failed")
  expect read_back(tab) == "Orange: Failed between box 9 and box 10"
  expect tab.is_visible("That doesn't cover the whole gap.")
  tab.type("Tested to", "10")
  expect read_back(tab) == ""
}

test "what's read back is what's recorded, though the boxes are renumbered meanwhile" {
  tab = enter_own_test()
  remove_box(open_tab("/"), 5)
  expect read_back(tab) == "Blue: Failed between box 3 and box 9"
  tab.click("Record spare")
  expect result_titles(tab).last() == "Spare: Blue"
  expect tab.texts(css(".results li span")).last() == "Failed between box 3 and box 9"
  expect read_back(tab) == ""
}

test "the spare that she chose is recorded, after a look at the cable and a conflict" {
  tab = open_tab("/")
  find_the_break(tab)
  tab.type("Spare", "Blue")
  tab.type("Tested to", "Box 10 · Creek culvert")
  for screen in ["Describe the cable", "Find the break"] { tab.click(screen) }
  record_at(tab, "Box 2 · Pharmacy", "open", "open")
  tab.click("Undo")
  tab.type("Outcome", "Good")
  expect read_back(tab) == "Blue: Good between box 7 and box 10"
  tab.click("Record spare")
  expect verdict(tab) == "Yes. Blue tested good between box 7 and box 8."
}
