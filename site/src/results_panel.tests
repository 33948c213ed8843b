import test_tabs { css, open_tab }
import ./steps {
  advice, chances, record, record_at, remove_box, report, result_titles, skip, start_job,
  toggle_unreachable,
}

with test_tabs

test "each result is listed with what it cleared, and removing one brings its spans back" {
  tab = open_tab("/")
  record_at(tab, "Box 3 · Bus shelter", "continuous", "open")
  record_at(tab, "Box 12 · School crossing", "open", "continuous")
  record_at(tab, "Box 2 · Pharmacy", "continuous", "open")
  expect tab.texts(css(".results small"))
    == ["Cleared 3 spans, leaving 10", "Cleared 1 span, leaving 9", "Cleared nothing new"]
  expect tab.texts(css(".results li span"))[..2] == [
    "Continuous to the cabinet, open to the button",
    "Open to the cabinet, continuous to the button",
  ]

  tab.click("Remove result 1")
  expect result_titles(tab) == ["Box 12 · School crossing", "Box 2 · Pharmacy"]
  expect chances(tab) == "- - 15% 4% 4% 1% 2% 26% 3% 11% 31% 4% -"
}

test "results that disagree are reported, until one is removed" {
  tab = open_tab("/")
  record(tab, "continuous", "open")
  record_at(tab, "Box 5 · Mill St corner", "open", "continuous")
  expect tab.is_visible("One result puts the break before box 5, and another puts it beyond box 8.")
  tab.click("Remove result 2")
  expect advice(tab) == "Box 10 · Creek culvert"
}

test "the dialog offers no unreachable box, and forgets a test that's canceled" {
  tab = open_tab("/")
  skip(tab)
  tab.click("Record a test at another box")
  expect tab.count(css("dialog option[value='7']")) == 1
  expect tab.count(css("dialog option[value='8']")) == 0
  tab.type("Tested at", "Box 2 · Pharmacy")
  tab.click("Toward the cabinet: open")
  tab.click("Cancel")
  expect result_titles(tab) == []
  tab.click("Record a test at another box")
  tab.type("Tested at", "Box 2 · Pharmacy")
  expect tab.count(css("[aria-pressed=true]")) == 0
}

test "a result at each of a dozen boxes is kept, counted, listed and reported" {
  tab = open_tab("/")
  start_job(tab, 12)
  boxes = List.filled_by(12, index => "Box {index + 1}")
  for box in boxes { record_at(tab, box, "continuous", "open") }
  tab.reload()
  expect advice(tab) == "The break is between box 12 and the button"
  expect result_titles(tab) == boxes
  lines = boxes.map(box => "- {box}: Continuous to the cabinet, open to the button")
  expect report(tab).ends_with(lines.join("\n"))
}

test "the dialog asks for a reading just while the chosen box can be tested" {
  lost = each(1, 2, 3)
  tab = open_tab("/")
  tab.click("Record a test at another box")
  tab.type("Tested at", "Box 2 · Pharmacy")
  expect tab.count(css("dialog form")) == 1
  other = open_tab("/")
  if each(false, true) { remove_box(other, lost) } else { toggle_unreachable(other, lost) }
  expect (tab.value("Tested at"), tab.count(css("dialog form")))
    == if lost == 2 { ("", 0) } else { ("2", 1) }
}
