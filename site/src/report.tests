import test_tabs { open_tab }
import ./steps {
  advice, find_the_break, narrow, record, record_at, record_spare, report, skip, start_job,
  toggle_unreachable,
}

with test_tabs

test "the report of a finished job has the fault, the bypass and every test" {
  tab = open_tab("/")
  find_the_break(tab)
  record_spare(tab, "Good")
  expect report(tab) == """
    Cable fault: Harbor Road (an example)
    The break is between box 7 and box 8.
    Box 7 · Bakery → Box 8 · New hydrant, 60 m of cable.
    Bypass: Yes. Orange tested good between box 7 and box 8.
    About 21 min.
    There's no lane to close or lid to free.
    - Box 8 · New hydrant: Open to the cabinet, continuous to the button
    - Box 7 · Bakery: Continuous to the cabinet, open to the button
    - Spare Orange: Good between box 7 and box 8
    """
}

test "the report of an unfinished job says where to go on" {
  tab = open_tab("/")
  record(tab, "continuous", "open")
  skip(tab)
  expect report(tab) == """
    Cable fault: Harbor Road (an example)
    Still suspect between box 8 and the button.
    Test next: Box 11 · Park gate
    Bypass: Not known yet. Test Orange between box 8 and the button.
    About 33 min if the spare passes.
    There's no lane to close or lid to free.
    - Box 8 · New hydrant: Continuous to the cabinet, open to the button
    - Box 10 · Creek culvert: Unreachable
    """
}

test "the report of a conflict says what it is, and still has a spare's failure" {
  tab = open_tab("/")
  find_the_break(tab)
  record_spare(tab, "Failed")
  record_at(tab, "Box 2 · Pharmacy", "open", "continuous")
  expect report(tab) == """
    Cable fault: Harbor Road (an example)
    One break can't explain these results.
    One result puts the break before box 2, and another puts it beyond box 7.
    - Box 8 · New hydrant: Open to the cabinet, continuous to the button
    - Box 7 · Bakery: Continuous to the cabinet, open to the button
    - Box 2 · Pharmacy: Open to the cabinet, continuous to the button
    - Spare Orange: Failed between box 7 and box 8
    """
}

test "a job that's finished with no box to test has a report too" {
  tab = open_tab("/")
  start_job(tab, 1)
  skip(tab)
  tab.type("Spare wires in the cable", "Core 7,")
  record_spare(tab, "Good")
  expect report(tab) == """
    Cable fault
    Any break is between the cabinet and the button.
    Cabinet → Button, 80 m of cable.
    Bypass: Yes. Core 7 tested good between the cabinet and the button.
    About 21 min.
    There's no lane to close or lid to free.
    - Spare Core 7: Good between the cabinet and the button
    - Box 1: Unreachable
    """
}

test "whatever the page advises, a report can be copied that says the same" {
  tab = open_tab("/")
  start_job(tab, each(1, 2))
  match each("nothing", "a skip", "a result", "a conflict") {
    "a skip" => skip(tab)
    "a result" => record(tab, "continuous", "open")
    "a conflict" => record(tab, "open", "open")
    else => {}
  }

  expect report(tab).contains(advice(tab))
}

test "the report names the boxes in lanes, and says why, just while no lane can be closed" {
  tab = open_tab("/")
  narrow(tab)
  tab.click("No lane closures today")
  for _ in 0..2 { record_spare(tab, "Failed") }
  tests = """
    - Box 8 · New hydrant: Continuous to the cabinet, open to the button
    - Box 10 · Creek culvert: Open to the cabinet, continuous to the button
    - Spare Orange: Failed between box 8 and box 10
    - Spare Blue: Failed between box 8 and box 10
    """

  expect report(tab) == """
    Cable fault: Harbor Road (an example)
    The break is between box 8 and box 10.
    Box 8 · New hydrant → Box 10 · Creek culvert, 95 m of cable.
    Bypass: No. Every spare has failed between box 8 and box 10.
    {tests}
    - Box 6 · Mill St turn lane: Unreachable
    - Box 9 · Depot driveway: Unreachable
    - No lane closures today
    """

  tab.click("No lane closures today")
  expect report(tab) == """
    Cable fault: Harbor Road (an example)
    Still suspect between box 8 and box 10.
    Test next: Box 9 · Depot driveway
    Bypass: Not known yet. Find the faulty span first.
    {tests}
    """
}

test "a box in a lane that's also marked is reported once" {
  tab = open_tab("/")
  toggle_unreachable(tab, 9)
  tab.click("No lane closures today")
  expect report(tab).lines().filter(it => it.starts_with("-")) == [
    "- Box 6 · Mill St turn lane: Unreachable",
    "- Box 9 · Depot driveway: Unreachable",
    "- No lane closures today",
  ]
}

test "the report says that no lane can be closed, even if no box is in one" {
  tab = open_tab("/")
  start_job(tab, 1)
  tab.click("No lane closures today")
  expect report(tab).ends_with("listed.\n- No lane closures today")
}
