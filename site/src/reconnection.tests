// Once a spare has tested good, she may have spliced it in and reconnected the cable.
import test_tabs { BrowserTab, css, open_tab }
import ./steps {
  advice, find_by_the_lane, narrow, record_spare, record_spare_over, report, verdict,
}

with test_tabs

const warning = "If the cable has been reconnected, first disconnect it and prove it dead. Before a test at a box, take out any bypass and put the straps back."

// How often the page gives it, and how often the report does.
fn warnings(tab: BrowserTab) -> List<Int> {
  [tab.screen(), report(tab)].map(text => text.split_text(warning).list().size - 1)
}

test "a box that's requested after a spare has tested good comes with the warning" {
  tab = open_tab("/")
  narrow(tab)
  expect warnings(tab) == [0, 0]
  record_spare_over(tab, "Orange", "8", "10", "Failed")
  expect warnings(tab) == [0, 0]
  record_spare_over(tab, "Blue", "8", "10", "Good")
  expect advice(tab) == "Box 9 · Depot driveway" and warnings(tab) == [1, 1]
  tab.reload()
  expect warnings(tab) == [1, 1]
  tab.click("No lane closures today")
  expect verdict(tab).starts_with("Yes.") and warnings(tab) == [0, 0]
}

test "so does a spare's test that's asked for after another has tested good" {
  tab = open_tab("/")
  find_by_the_lane(tab)
  record_spare_over(tab, "Blue", "8", "9", "Good")
  expect warnings(tab) == [0, 0]
  tab.click("No lane closures today")
  expect verdict(tab) == "Not known yet. Test Orange between box 8 and box 10."
  expect warnings(tab) == [1, 1]
}
