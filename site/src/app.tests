import test_tabs { css, open_tab }
import ./steps { advice, find_the_break }

with test_tabs

test "every screen fits a small phone, even with long names" {
  tab = open_tab("/")
  tab.resize(340, 700)
  tab.click("Describe the cable")
  tab.type("Landmark of box 8", "Northbound".repeat(6))
  tab.type("Location", "Northbound".repeat(6))
  tab.press("enter")
  expect not tab.overflows_horizontally(css("html"))
  tab.click("Find the break")
  tab.click("Why this box?")
  expect not tab.overflows_horizontally(css("html"))
  find_the_break(tab)
  expect not tab.overflows_horizontally(css("html"))
}

test "no run of clicks and typing makes the page panic" {
  set_time_limit(120s)
  tab = open_tab("/")
  match each("searching", "describing", "repairing") {
    "describing" => tab.click("Describe the cable")
    "repairing" => find_the_break(tab)
    else => {}
  }

  tab.run_random_steps(120)
}

test "a search goes on even if the browser can't save it" {
  tab = open_tab("/")
  tab.set_storage_full(true)
  find_the_break(tab)
  expect advice(tab) == "The break is between box 7 and box 8"
}
