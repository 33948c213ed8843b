import test_tabs { BrowserTab, css, open_tab }
import ./steps { advice, chances, find_the_break, result_titles }

with test_tabs

test "every screen fits a small phone, even with long names" {
  tab = open_tab("/")
  tab.resize(340, 700)
  tab.click("Describe the cable")
  tab.type("Landmark of box 8", "Northbound".repeat(6))
  tab.type("Location", "Northbound".repeat(6))
  tab.press("enter")
  expect not tab.overflows_horizontally(css("html"))
  tab.click("Find the break")
  tab.click("Why this box?")
  tab.click("Bypass it now?")
  expect not tab.overflows_horizontally(css("html"))
  find_the_break(tab)
  expect not tab.overflows_horizontally(css("html"))
  tab.click("No lane closures today")
  tab.type("Spare wires in the cable", "{"Northbound".repeat(6)},")
  tab.type("Spare", "Northbound".repeat(6))
  tab.type("Outcome", "Good")
  expect tab.has_text(css(".read-back"), "Northbound")
  expect not tab.overflows_horizontally(css("html"))
}

test "no run of clicks and typing makes the page panic" {
  set_time_limit(120s)
  tab = open_tab("/")
  match each("searching", "describing", "repairing") {
    "describing" => tab.click("Describe the cable")
    "repairing" => find_the_break(tab)
    else => {}
  }

  tab.run_random_steps(120)
}

test "a search goes on even if the browser can't save it" {
  tab = open_tab("/")
  tab.set_storage_full(true)
  find_the_break(tab)
  expect advice(tab) == "The break is between box 7 and box 8"
}

test "a saved job whose results name no box isn't trusted" {
  tab = open_tab("/")
  saved = `{"cable":{"boxes":[{"id":4}]},"results":[{"box_id":4,"toward_cabinet":"open","toward_button":"continuous"}]}`
  tab.store(:unsent, "job", saved)
  expect advice(tab) == "The break is between the cabinet and box 1"
  tab.store(:unsent, "job", saved.replace(`"box_id":4`, `"box_id":5`))
  tab.reload()
  expect advice(tab) == "Box 8 · New hydrant"
}

test "a saved job whose spare's test names no box isn't trusted" {
  tab = open_tab("/")
  saved = `{"cable":{"boxes":[{"id":4}]},"spare_results":[{"wire":"Red","from":"cabinet","to":{"box":4},"is_good":false}]}`
  tab.store(:unsent, "job", saved)
  expect tab.is_visible("Failed between the cabinet and box 1")
  tab.store(:unsent, "job", saved.replace(`[{"id":4}]`, `[{"id":5}]`))
  tab.reload()
  expect advice(tab) == "Box 8 · New hydrant"
}

test "a saved job that has her at a box that has gone is planned from the cabinet" {
  tab = open_tab("/")
  tab.store(:unsent, "job", `{"cable":{"boxes":[{"id":4}]},"standing":{"box":5}}`)
  expect advice(tab) == "Box 1" and tab.is_visible("Walk from the cabinet")
}

test "a saved job in which two boxes share an id isn't trusted" {
  tab = open_tab("/")
  saved = `{"cable":{"boxes":[{"id":4,"is_unreachable":true},{"id":5}]}}`
  tab.store(:unsent, "job", saved)
  expect advice(tab) == "Box 2"
  tab.store(:unsent, "job", saved.replace(`"id":5`, `"id":4`))
  tab.reload()
  expect advice(tab) == "Box 8 · New hydrant"
}

const unreadable_notice = "The saved job couldn't be read, so this isn't your latest work."

test "she's told if her saved job can't be read" {
  tab = open_tab("/")
  tab.store(:unsent, "job", `{"title":"Elm and 3rd","cable":`)
  tab.reload()
  expect tab.is_visible(unreadable_notice)
}

test "the notice shows just while the latest save can't be read, wherever it's kept" {
  set_time_limit(120s)
  good = `{"title":"Elm"}`
  saves: List<Text?> = [
    none,
    good,
    "[",
    `{"cable":{"last_span":{"length":0}}}`,
    `{"cable":{"boxes":[{"id":1},{"id":1}]}}`,
  ]
  tab = open_tab("/")
  for earlier in saves {
    for latest in saves {
      tab.store(:local, "job", earlier)
      tab.store(:unsent, "job", latest)
      expect tab.is_visible(unreadable_notice) == ((latest else earlier else good) != good)
    }
  }

  tab.type("You are at", "Button")
  expect not tab.is_visible(unreadable_notice)
}

test "a double click removes one result or one box, and not two" {
  tab = open_tab("/")
  find_the_break(tab)
  tab.double_click("Remove result 1")
  expect result_titles(tab) == ["Box 7 · Bakery"]
  tab.click("Describe the cable")
  tab.double_click("Remove box 2")
  expect chances(tab) == "- - - - - - 34% 4% 14% 42% 5% 1%"
}

fn tab_to_and_press(tab: BrowserTab, target: Str) {
  for _ in 0..30 {
    if not tab.is_focused(target) { tab.press("tab") }
  }

  expect tab.is_focused(target)
  tab.press("enter")
}

test "a box can be skipped, and a result recorded and removed, with only a keyboard" {
  tab = open_tab("/")
  tab_to_and_press(tab, "It's unreachable")
  tab.press("enter")
  for target in ["Toward the cabinet: continuous", "Toward the button: open", "Record result"] {
    tab_to_and_press(tab, target)
  }

  expect result_titles(tab) == ["Box 7 · Bakery"]
  for target in ["Reachable now: box 8", "Remove result 1"] { tab_to_and_press(tab, target) }
  expect result_titles(tab) == [] and tab.count(css(".unreachable")) == 0
}
