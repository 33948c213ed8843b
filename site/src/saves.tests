// Jobs that an earlier version of the page saved, and saves that can't be read or trusted.
import test_tabs { open_blank_tab, open_tab }
import ./steps { advice, bypass_time, notices, record, result_titles, start_job }

with test_tabs

test "a job that an earlier version saved is opened, and carried on" {
  tab = open_blank_tab()
  old_save = `{"cable":{"boxes":[{"id":1},{"id":2}]},"results":[{"box_id":1,"toward_cabinet":"continuous","toward_button":"open"}]}`
  tab.store(:local, "job", old_save)
  tab.visit("/")
  expect result_titles(tab) == ["Box 1"]
  record(tab, "open", "continuous")
  tab.reload()
  expect result_titles(tab) == ["Box 1", "Box 2"]
}

const splicing = "Minutes to splice a spare at one end"

// What the page saved, before it had a time to splice, with the break between boxes 8 and 10.
const saved_without_splicing: List<Text> = [
  `{"id":"","title":"Harbor Road (an example)","cable":{"boxes":[`,
  `{"id":1,"landmark":"Cabinet apron","access":"sidewalk","is_unreachable":false,"span":{"length":10,"hazards":[]}},`,
  `{"id":2,"landmark":"Pharmacy","access":"sidewalk","is_unreachable":false,"span":{"length":45,"hazards":[]}},`,
  `{"id":3,"landmark":"Bus shelter","access":"sidewalk","is_unreachable":false,"span":{"length":60,"hazards":["old_splice"]}},`,
  `{"id":4,"landmark":"Library lawn","access":"buried","is_unreachable":false,"span":{"length":55,"hazards":[]}},`,
  `{"id":5,"landmark":"Mill St corner","access":"sidewalk","is_unreachable":false,"span":{"length":50,"hazards":[]}},`,
  `{"id":6,"landmark":"Mill St turn lane","access":"in_lane","is_unreachable":false,"span":{"length":15,"hazards":[]}},`,
  `{"id":7,"landmark":"Bakery","access":"sidewalk","is_unreachable":false,"span":{"length":25,"hazards":[]}},`,
  `{"id":8,"landmark":"New hydrant","access":"sidewalk","is_unreachable":false,"span":{"length":60,"hazards":["digging"]}},`,
  `{"id":9,"landmark":"Depot driveway","access":"in_lane","is_unreachable":false,"span":{"length":45,"hazards":[]}},`,
  `{"id":10,"landmark":"Creek culvert","access":"sidewalk","is_unreachable":false,"span":{"length":50,"hazards":["flooding"]}},`,
  `{"id":11,"landmark":"Park gate","access":"sidewalk","is_unreachable":false,"span":{"length":40,"hazards":["flooding","old_splice"]}},`,
  `{"id":12,"landmark":"School crossing","access":"sidewalk","is_unreachable":false,"span":{"length":55,"hazards":[]}}],`,
  `"last_span":{"length":10,"hazards":[]},"unit":"meters","timings":{"pace":"steady","testing":6,"freeing_lid":10,"closing_lane":25}},`,
  `"spares":["Orange","Blue"],"standing":{"box":10},"results":[`,
  `{"box_id":8,"toward_cabinet":"continuous","toward_button":"open"},`,
  `{"box_id":10,"toward_cabinet":"open","toward_button":"continuous"}],"spare_results":[]}`,
]

test "an older job takes 10 minutes to splice, and a new time outlasts a reload and a new job" {
  tab = open_tab("/")
  tab.store(:unsent, "job", saved_without_splicing.join(""))
  tab.reload()
  expect result_titles(tab) == ["Box 8 · New hydrant", "Box 10 · Creek culvert"]
  expect bypass_time(tab) == "About 29 min if the spare passes."
  tab.click("Describe the cable")
  expect tab.value(splicing) == "10"
  for entry in ["0", "1000"] {
    tab.type(splicing, entry)
    tab.press("enter")
  }

  expect notices(tab) == ["{splicing}: Enter whole minutes from 0 to 999."]
  tab.click("Find the break")
  expect bypass_time(tab) == "About 9 min if the spare passes."
  tab.reload()
  tab.click("Describe the cable")
  expect tab.value(splicing) == "0"
  start_job(tab, 3)
  tab.click("Describe the cable")
  expect tab.value(splicing) == "0"
}

test "an older job allows lane closures, and a day with none outlasts a reload but not a new job" {
  (tab, no_closures) = (open_tab("/"), "No lane closures today")

  // This is, byte for byte, what the page saved just before it had that checkbox.
  saved =
    saved_without_splicing.join("").replace(`"closing_lane":25`, `"closing_lane":25,"splicing":10`)
  tab.store(:unsent, "job", saved)
  tab.reload()
  expect not tab.is_checked(no_closures) and advice(tab) == "Box 9 · Depot driveway"
  tab.click(no_closures)
  tab.reload()
  expect tab.is_checked(no_closures) and advice(tab) == "The break is between box 8 and box 10"
  tab.click("New job")
  tab.click(each("Start", "Use the example"))
  tab.click("Find the break")
  expect not tab.is_checked(no_closures)
}

test "a saved job whose results name no box isn't trusted" {
  tab = open_tab("/")
  saved = `{"cable":{"boxes":[{"id":4}]},"results":[{"box_id":4,"toward_cabinet":"open","toward_button":"continuous"}]}`
  tab.store(:unsent, "job", saved)
  expect advice(tab) == "The break is between the cabinet and box 1"
  tab.store(:unsent, "job", saved.replace(`"box_id":4`, `"box_id":5`))
  tab.reload()
  expect advice(tab) == "Box 8 · New hydrant"
}

test "a saved job whose spare's test names no box isn't trusted" {
  tab = open_tab("/")
  saved = `{"cable":{"boxes":[{"id":4}]},"spare_results":[{"wire":"Red","from":"cabinet","to":{"box":4},"is_good":false}]}`
  tab.store(:unsent, "job", saved)
  expect tab.is_visible("Failed between the cabinet and box 1")
  tab.store(:unsent, "job", saved.replace(`[{"id":4}]`, `[{"id":5}]`))
  tab.reload()
  expect advice(tab) == "Box 8 · New hydrant"
}

test "a saved job that has her at a box that has gone is planned from the cabinet" {
  tab = open_tab("/")
  tab.store(:unsent, "job", `{"cable":{"boxes":[{"id":4}]},"standing":{"box":5}}`)
  expect advice(tab) == "Box 1" and tab.is_visible("Walk from the cabinet")
}

test "a saved job in which two boxes share an id isn't trusted" {
  tab = open_tab("/")
  saved = `{"cable":{"boxes":[{"id":4,"is_unreachable":true},{"id":5}]}}`
  tab.store(:unsent, "job", saved)
  expect advice(tab) == "Box 2"
  tab.store(:unsent, "job", saved.replace(`"id":5`, `"id":4`))
  tab.reload()
  expect advice(tab) == "Box 8 · New hydrant"
}

const unreadable_notice = "The saved job couldn't be read, so this isn't your latest work."

test "she's told if her saved job can't be read" {
  tab = open_tab("/")
  tab.store(:unsent, "job", `{"title":"Elm and 3rd","cable":`)
  tab.reload()
  expect tab.is_visible(unreadable_notice)
}

test "the notice shows just while the latest save can't be read, wherever it's kept" {
  set_time_limit(120s)
  good = `{"title":"Elm"}`
  saves: List<Text?> = [
    none,
    good,
    "[",
    `{"cable":{"last_span":{"length":0}}}`,
    `{"cable":{"boxes":[{"id":1},{"id":1}]}}`,
  ]
  tab = open_tab("/")
  for earlier in saves {
    for latest in saves {
      tab.store(:local, "job", earlier)
      tab.store(:unsent, "job", latest)
      expect tab.is_visible(unreadable_notice) == ((latest else earlier else good) != good)
    }
  }

  tab.type("You are at", "Button")
  expect not tab.is_visible(unreadable_notice)
}
