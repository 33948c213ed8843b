import test_tabs { css, open_tab }
import ./steps {
  badges, bypass_time, find_the_break, record, record_spare, record_spare_over, report, start_job,
  toggle_unreachable, verdict,
}

with test_tabs

test "the spares are requested in turn, until one tests good" {
  tab = open_tab("/")
  find_the_break(tab)
  expect verdict(tab) == "Not known yet. Test Orange between box 7 and box 8."
  record_spare(tab, "Failed")
  expect verdict(tab) == "Not known yet. Test Blue between box 7 and box 8."
  expect tab.is_disabled("Record spare")
  record_spare(tab, "Good")
  expect verdict(tab) == "Yes. Blue tested good between box 7 and box 8."
  expect tab.has_text(css(".verdict"), "Splice it in at box 7 and at box 8.")
  expect badges(tab) == ["Orange: failed", "Blue: good"]

  tab.click("Remove spare test 2")
  record_spare(tab, "Failed")
  expect verdict(tab) == "No. Every spare has failed between box 7 and box 8."
}

test "with no spare listed, she's asked to list them, and isn't told No" {
  tab = open_tab("/")
  start_job(tab, 1)
  record(tab, "open", "continuous")
  expect verdict(tab) == "Not known yet. No spare wire is listed."
  expect report(tab).contains("\nBypass: {verdict(tab)}\n")
  expect tab.texts(css(".verdict p")) == [
    "List the cable's spare wires. If it has none, repair or replace the cable from the cabinet to box 1.",
  ]

  expect tab.count(css(".verdict.no, .verdict.yes")) == 0
  tab.type("Spare wires in the cable", "Red,")
  expect verdict(tab) == "Not known yet. Test Red between the cabinet and box 1."
  record_spare(tab, "Failed")
  expect verdict(tab) == "No. Every spare has failed between the cabinet and box 1."
  expect tab.count(css(".verdict.no")) == 1
}

test "a good test that misses the gap gives no bypass, and one over the whole cable does" {
  tab = open_tab("/")
  find_the_break(tab)
  tab.type("Tested to", "Cabinet")
  expect tab.is_visible("That doesn't cover the whole gap.")
  record_spare(tab, "Good")
  expect tab.is_visible("Good between the cabinet and box 7")
  expect verdict(tab) == "Not known yet. Test Orange between box 7 and box 8."

  tab.type("Spare", "Blue")
  tab.type("Tested from", "Button")
  tab.type("Tested to", "Cabinet")
  record_spare(tab, "Good")
  expect verdict(tab) == "Yes. Blue tested good between box 7 and box 8."
}

test "a contradiction that takes three tests to show doesn't cast doubt on a spare" {
  tab = open_tab("/")
  find_the_break(tab)
  record_spare_over(tab, "Orange", "6", "9", "Failed")
  record_spare_over(tab, "Orange", "5", "8", "Good")
  record_spare_over(tab, "Orange", "7", "10", "Good")
  expect verdict(tab) == "Yes. Orange tested good between box 7 and box 8."
  expect bypass_time(tab) == "About 21 min."
}

test "while a box at the gap's end is unreachable, a failure stands and a good test falls short" {
  // Boxes 6 and 9 are in lanes, so it's quicker to go past them.
  (box, ends) = each((7, "box 5 and box 8"), (8, "box 7 and box 10"))
  tab = open_tab("/")
  find_the_break(tab)
  record_spare(tab, "Failed")
  record_spare(tab, "Good")
  toggle_unreachable(tab, box)
  tab.reload()
  expect badges(tab) == ["Orange: failed", "Blue: not proven"]
  expect verdict(tab) == "Not known yet. Test Blue between {ends}."
  expect tab.texts(css(".results li span"))[2..]
    == ["Failed between box 7 and box 8", "Good between box 7 and box 8"]

  toggle_unreachable(tab, box)
  expect verdict(tab) == "Yes. Blue tested good between box 7 and box 8."
}

test "a bypass is withdrawn when its spare is taken off the list" {
  tab = open_tab("/")
  find_the_break(tab)
  record_spare(tab, "Failed")
  record_spare(tab, "Good")
  tab.click("Remove: Blue")
  expect verdict(tab) == "No. Every spare has failed between box 7 and box 8."
}

test "she's told to prove the cable dead before a spare's test that's the job's first" {
  tab = open_tab("/")
  start_job(tab, 1)
  toggle_unreachable(tab, 1)
  tab.type("Spare wires in the cable", "Core 7,")
  expect tab.has_text(css(".verdict"), "Strap it to ground")
  expect tab.has_text(css("main"), "prove it dead")
}
