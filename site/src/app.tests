import test_tabs { BrowserTab, css, open_tab }
import ./steps {
  advice, bypass_time, chances, find_the_break, record, record_spare, report, result_titles,
  time_to_finish, verdict,
}

with test_tabs

test "the example goes as README.md walks through it" {
  tab = open_tab("/")
  if each(false, true) {
    for label in ["New job", "Use the example", "Find the break"] { tab.click(label) }
  }

  expect advice(tab) == "Box 8 · New hydrant" and time_to_finish(tab) == "32 min"
  record(tab, "open", "continuous")
  expect advice(tab) == "Box 7 · Bakery" and chances(tab).ends_with("% - - - - -")
  record(tab, "continuous", "open")
  expect advice(tab) == "The break is between box 7 and box 8"
  expect verdict(tab) == "Not known yet. Test Orange between box 7 and box 8."
  record_spare(tab, "Failed")
  expect verdict(tab) == "Not known yet. Test Blue between box 7 and box 8."
  record_spare(tab, "Good")
  expect verdict(tab) == "Yes. Blue tested good between box 7 and box 8."
  expect bypass_time(tab) == "About 21 min." and report(tab).contains(verdict(tab))
}

test "every screen fits a small phone, even with long names" {
  tab = open_tab("/")
  tab.resize(340, 700)
  tab.click("Describe the cable")
  tab.type("Landmark of box 8", "Northbound".repeat(6))
  tab.type("Location", "Northbound".repeat(6))
  tab.press("enter")
  expect not tab.overflows_horizontally(css("html"))
  tab.click("Find the break")
  tab.click("Why this box?")
  tab.click("Bypass it now?")
  expect not tab.overflows_horizontally(css("html"))
  find_the_break(tab)
  expect not tab.overflows_horizontally(css("html"))
  tab.click("No lane closures today")
  tab.type("Spare wires in the cable", "{"Northbound".repeat(6)},")
  tab.type("Spare", "Northbound".repeat(6))
  tab.type("Outcome", "Good")
  expect tab.has_text(css(".read-back"), "Northbound")
  expect not tab.overflows_horizontally(css("html"))
}

test "no run of clicks and typing makes the page panic" {
  set_time_limit(120s)
  tab = open_tab("/")
  match each("searching", "describing", "repairing") {
    "describing" => tab.click("Describe the cable")
    "repairing" => find_the_break(tab)
    else => {}
  }

  tab.run_random_steps(120)
}

test "a search goes on even if the browser can't save it" {
  tab = open_tab("/")
  tab.set_storage_full(true)
  find_the_break(tab)
  expect advice(tab) == "The break is between box 7 and box 8"
}

test "a double click removes one result or one box, and not two" {
  tab = open_tab("/")
  find_the_break(tab)
  tab.double_click("Remove result 1")
  expect result_titles(tab) == ["Box 7 · Bakery"]
  tab.click("Describe the cable")
  tab.double_click("Remove box 2")
  expect chances(tab) == "- - - - - - 34% 4% 14% 42% 5% 1%"
}

fn tab_to_and_press(tab: BrowserTab, target: Str) {
  for _ in 0..30 {
    if not tab.is_focused(target) { tab.press("tab") }
  }

  expect tab.is_focused(target)
  tab.press("enter")
}

test "a box can be skipped, and a result recorded and removed, with only a keyboard" {
  tab = open_tab("/")
  tab_to_and_press(tab, "It's unreachable")
  tab.press("enter")
  for target in ["Toward the cabinet: continuous", "Toward the button: open", "Record result"] {
    tab_to_and_press(tab, target)
  }

  expect result_titles(tab) == ["Box 7 · Bakery"]
  for target in ["Reachable now: box 8", "Remove result 1"] { tab_to_and_press(tab, target) }
  expect result_titles(tab) == [] and tab.count(css(".unreachable")) == 0
}
