import test_tabs { css, open_tab }
import ./steps { advice, chances, record, remove_box, set_minutes, skip, start_job, verdict }

with test_tabs

test "a new job has only what was asked for, and Undo brings the old one back" {
  tab = open_tab("/")
  expect tab.count(css(".welcome")) == 1
  record(tab, "continuous", "open")
  tab.click("New job")
  tab.type("Where is the dead button?", "Elm and 3rd")
  tab.type("Boxes between the cabinet and the button", "3")
  tab.type("A typical span's length", "120")
  tab.type("Unit", "feet")
  tab.click("Start")
  expect tab.value("Location") == "Elm and 3rd" and tab.count(css(".welcome")) == 0
  expect chances(tab) == "25% 25% 25% 25%"
  expect tab.texts(css(".length")) == List.filled(4, "120 ft")
  tab.click("Undo")
  expect chances(tab) == "- - - - - - - - 6% 21% 63% 8% 1%"
}

test "the example has its own minutes, and Undo brings hers back only until a reload" {
  (tab, field) = (open_tab("/"), "Minutes to test at a box")
  set_minutes(tab, field, 9)
  for label in ["New job", "Use the example"] { tab.click(label) }
  expect tab.value(field) == "6"
  tab.click("Undo")
  expect tab.value(field) == "9"
  tab.click("Redo")
  tab.reload()
  expect tab.is_disabled("Undo")
}

test "a count that can't be used, or a cancel, leaves the job alone" {
  tab = open_tab("/")
  tab.click("New job")
  tab.type("Boxes between the cabinet and the button", each("", "0", "51"))
  tab.click("Start")
  tab.click("Cancel")
  expect advice(tab) == "Box 8 · New hydrant" and tab.is_disabled("Undo")
}

test "with no box to test, the page doesn't claim to have found a break" {
  tab = open_tab("/")
  start_job(tab, 1)
  skip(tab)
  expect advice(tab) == "Any break is between the cabinet and the button"
  expect verdict(tab) == "Not known yet. No spare wire is listed."
  remove_box(tab, 1)
  expect chances(tab) == "100%"
}

test "the longest cable takes no more boxes" {
  tab = open_tab("/")
  start_job(tab, 50)
  tab.click("Describe the cable")
  expect tab.count(css(".pit")) == 50 and tab.is_disabled("Add a box")
}

test "the largest figures that the fields take can still be planned for" {
  tab = open_tab("/")
  tab.click("Describe the cable")
  tab.type("Walking pace", "Slow, 40 m a minute")
  tab.type("Minutes to test at a box", "999")
  tab.click("New job")
  tab.type("Boxes between the cabinet and the button", "50")
  tab.type("A typical span's length", "99999")
  tab.click("Start")
  expect tab.value("Minutes to test at a box") == "999"
  tab.click("Find the break")
  expect advice(tab).starts_with("Box ")
}
