import test_tabs { BrowserTab, css, open_tab, role }
import ./steps { find_the_break, record, record_spare, start_job, verdict }

with test_tabs

const field = "Spare wires in the cable"

fn listed(tab: BrowserTab) -> List<Text> {
  tab.texts(css(".conditions .badge")).map(it => it.cut(':').0)
}

fn enter(tab: BrowserTab, typed: Str) {
  tab.type(field, typed)
  tab.press("enter")
}

test "Enter lists just the name that she typed, and nothing if it's empty or listed" {
  tab = open_tab("/")
  start_job(tab, 1)
  record(tab, "open", "continuous")
  enter(tab, "Red")
  record_spare(tab, "Failed")
  enter(tab, "Red")
  tab.press("enter")
  expect listed(tab) == ["Red"]
  expect verdict(tab) == "No. Every spare has failed between the cabinet and box 1."
  enter(tab, "A")
  expect verdict(tab) == "Not known yet. Test A between the cabinet and box 1."
  enter(tab, "White,")
  expect listed(tab) == ["Red", "A", "White"]
}

test "a name that she erases goes at Enter, and nothing takes its place" {
  tab = open_tab("/")
  find_the_break(tab)
  tab.click(role(:button, "Orange"))
  for _ in "Orange".chars { tab.press("backspace") }
  tab.press("enter")
  expect listed(tab) == ["Blue"]
  expect verdict(tab) == "Not known yet. Test Blue between box 7 and box 8."
}
