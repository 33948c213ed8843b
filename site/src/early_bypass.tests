// The bypass that's offered while a test is still requested.
import test_tabs { BrowserTab, css, open_tab }
import ./steps {
  advice, bypass_time, chances, narrow, record, record_spare, report, request_times, set_access,
  skip, time_to_finish, toggle_unreachable, verdict,
}

with test_tabs

const not_found = "The faulty span hasn't been found."

fn is_open(tab: BrowserTab) -> Bool { tab.is_visible(css(".verdict")) }

fn request(tab: BrowserTab) -> (Text, List<Text>, Text) {
  (advice(tab), request_times(tab), chances(tab))
}

test "a bypass of the whole cable is offered from the start, folded shut" {
  tab = open_tab("/")
  expect advice(tab) == "Box 8 · New hydrant" and time_to_finish(tab) == "32 min"
  expect not is_open(tab)
  tab.click("Bypass it now?")
  expect verdict(tab) == "Not known yet. Test Orange between the cabinet and the button."
  expect bypass_time(tab) == "About 43 min if the spare passes."

  for wire in ["Orange", "Blue"] { tab.click("Remove: {wire}") }
  expect tab.texts(css(".verdict > *"))
    == ["Not known yet. No spare wire is listed.", "List the cable's spare wires."]
}

test "a spare that passes gives a bypass in place of a closure, and the request stays as it was" {
  tab = open_tab("/")
  narrow(tab)
  before = request(tab)
  expect before
    == ("Box 9 · Depot driveway", ["1 min", "31 min", "32 min"], "- - - - - - - - 23% 77% - - -")
  expect verdict(tab) == "Not known yet. Test Orange between box 8 and box 10."
  expect bypass_time(tab) == "About 29 min if the spare passes." and not tab.is_visible(not_found)

  record_spare(tab, "Good")
  expect verdict(tab) == "Yes. Orange tested good between box 8 and box 10."
  expect bypass_time(tab) == "About 22 min." and tab.is_visible(not_found)
  expect request(tab) == before and tab.is_focused("Bypass it now?")
  expect report(tab) == """
    Cable fault: Harbor Road (an example)
    Still suspect between box 8 and box 10.
    If the cable has been reconnected, first disconnect it and prove it dead. Before a test at a box, take out any bypass and put the straps back.
    Test next: Box 9 · Depot driveway
    Bypass: Yes. Orange tested good between box 8 and box 10.
    About 22 min.
    There's no lane to close or lid to free.
    The faulty span hasn't been found.
    - Box 8 · New hydrant: Continuous to the cabinet, open to the button
    - Box 10 · Creek culvert: Open to the cabinet, continuous to the button
    - Spare Orange: Good between box 8 and box 10
    """

  record(tab, "open", "continuous")
  expect verdict(tab).starts_with("Yes.") and not tab.is_visible(not_found)
}

test "the bypass is withdrawn if an end can't be reached, or one break can't explain the results" {
  tab = open_tab("/")
  narrow(tab)
  record_spare(tab, "Good")
  toggle_unreachable(tab, 10)
  expect verdict(tab) == "Not known yet. Test Orange between box 8 and box 11."
  expect bypass_time(tab) == "About 31 min if the spare passes."
  expect tab.texts(css(".proposal > p"))
    == ["The gap is wider than the suspect spans, because a box beside them is unreachable."]

  tab.click("Undo")
  expect tab.count(css(".jumper")) == 1
  record(tab, "open", "open")
  expect tab.count(css(".bypass, .jumper")) == 0 and not report(tab).contains("Bypass")
  expect tab.is_visible("Good between box 8 and box 10")
}

test "spares that fail send her on with the search, and it's only No once that has ended" {
  tab = open_tab("/")
  narrow(tab)
  before = request(tab)
  record_spare(tab, "Failed")
  expect verdict(tab) == "Not known yet. Test Blue between box 8 and box 10."
  record_spare(tab, "Failed")
  expect tab.texts(css(".verdict > *"))
    == ["Not known yet. Find the faulty span first.", "A shorter bypass may yet work."]
  expect request(tab) == before and tab.is_visible("Record a spare's test")
  expect report(tab).contains("\nBypass: Not known yet. Find the faulty span first.\n- Box 8")

  record(tab, "open", "continuous")
  expect verdict(tab) == "Not known yet. Test Orange between box 8 and box 9."
  expect bypass_time(tab) == "About 28 min if the spare passes."
  for _ in 0..2 { record_spare(tab, "Failed") }
  expect verdict(tab) == "No. Every spare has failed between box 8 and box 9."
}

test "it's open by itself just for a box in a lane or under a buried lid, or for a Yes" {
  access = each("In the sidewalk", "Buried or stuck lid", "In a traffic lane")
  tab = open_tab("/")
  narrow(tab)
  set_access(tab, 9, access)
  expect is_open(tab) == (access != "In the sidewalk")

  if not is_open(tab) { tab.click("Bypass it now?") }
  record_spare(tab, "Good")
  tab.reload()
  expect is_open(tab)
}

test "it opens again for the next slow box, though she shut it for the last" {
  tab = open_tab("/")
  record(tab, "continuous", "open")
  for number in [10, 12] { toggle_unreachable(tab, number) }
  set_access(tab, 11, "In a traffic lane")
  expect is_open(tab)
  tab.click("Bypass it now?")
  expect advice(tab) == "Box 9 · Depot driveway" and not is_open(tab)
  skip(tab)
  expect advice(tab) == "Box 11 · Park gate" and is_open(tab)
}

test "it stays open while she walks to the spare's other end, though the request changes" {
  tab = open_tab("/")
  tab.click("Bypass it now?")
  tab.type("You are at", "Button")
  expect advice(tab) == "Box 10 · Creek culvert"
  record_spare(tab, "Good")
  expect verdict(tab) == "Yes. Orange tested good between the cabinet and the button."
}
