import test_tabs { css, open_tab }
import ./steps {
  advice, badges, bypass_time, find_the_break, lengths, narrow, notices, record_spare,
  request_times, result_titles, set_access, start_job, verdict,
}

with test_tabs

test "the timings and the unit reach the advice" {
  tab = open_tab("/")
  narrow(tab)
  tab.type("You are at", "Cabinet")
  tab.click("Describe the cable")
  tab.type("Minutes to test at a box", "4")
  tab.type("Extra minutes to close a lane", "40")
  tab.type("Extra minutes to free a lid", "13")
  tab.type("Walking pace", "Slow, 40 m a minute")
  tab.click("Find the break")
  expect request_times(tab) == ["9 min", "44 min", "53 min"]

  tab.click("Describe the cable")
  tab.type("The lengths are in", "feet")
  set_access(tab, 9, "Buried or stuck lid")
  expect request_times(tab) == ["3 min", "17 min", "20 min"]
  expect tab.is_visible("365 ft toward the button") and tab.is_visible("free the lid first")
}

test "a spare that's found later can be added beside the verdict, and only once" {
  tab = open_tab("/")
  find_the_break(tab)
  for _ in 0..2 { record_spare(tab, "Failed") }
  for wire in ["BLUE", "Core 7"] {
    tab.type("Spare wires in the cable", wire)
    tab.press("enter")
  }

  expect badges(tab) == ["Orange: failed", "Blue: failed", "Core 7: not proven"]
  expect verdict(tab) == "Not known yet. Test Core 7 between box 7 and box 8."
}

test "a length that's refused gets the range, and the old one stands" {
  tab = open_tab("/")
  tab.click("Describe the cable")
  tab.type("Length before box 2", each("12.5", "0", "100000"))
  tab.press("enter")
  expect tab.has_text(css("body"), "Length before box 2: Enter a whole number from 1 to 99,999.")
  expect lengths(tab)[1] == 45 and tab.value("Length before box 2") == "45"
}

test "minutes that are refused get the range, and the old time stands" {
  tab = open_tab("/")
  tab.click("Describe the cable")
  tab.type("Minutes to test at a box", "-1")
  tab.click("Find the break")
  expect tab.has_text(css("body"), "Minutes to test at a box: Enter whole minutes from 0 to 999.")
  expect request_times(tab)[1] == "6 min"
}

const splicing = "Minutes to splice a spare at one end"

// What the page saved, before it had a time to splice, with the break between boxes 8 and 10.
const saved_without_splicing: List<Text> = [
  `{"id":"","title":"Harbor Road (an example)","cable":{"boxes":[`,
  `{"id":1,"landmark":"Cabinet apron","access":"sidewalk","is_unreachable":false,"span":{"length":10,"hazards":[]}},`,
  `{"id":2,"landmark":"Pharmacy","access":"sidewalk","is_unreachable":false,"span":{"length":45,"hazards":[]}},`,
  `{"id":3,"landmark":"Bus shelter","access":"sidewalk","is_unreachable":false,"span":{"length":60,"hazards":["old_splice"]}},`,
  `{"id":4,"landmark":"Library lawn","access":"buried","is_unreachable":false,"span":{"length":55,"hazards":[]}},`,
  `{"id":5,"landmark":"Mill St corner","access":"sidewalk","is_unreachable":false,"span":{"length":50,"hazards":[]}},`,
  `{"id":6,"landmark":"Mill St turn lane","access":"in_lane","is_unreachable":false,"span":{"length":15,"hazards":[]}},`,
  `{"id":7,"landmark":"Bakery","access":"sidewalk","is_unreachable":false,"span":{"length":25,"hazards":[]}},`,
  `{"id":8,"landmark":"New hydrant","access":"sidewalk","is_unreachable":false,"span":{"length":60,"hazards":["digging"]}},`,
  `{"id":9,"landmark":"Depot driveway","access":"in_lane","is_unreachable":false,"span":{"length":45,"hazards":[]}},`,
  `{"id":10,"landmark":"Creek culvert","access":"sidewalk","is_unreachable":false,"span":{"length":50,"hazards":["flooding"]}},`,
  `{"id":11,"landmark":"Park gate","access":"sidewalk","is_unreachable":false,"span":{"length":40,"hazards":["flooding","old_splice"]}},`,
  `{"id":12,"landmark":"School crossing","access":"sidewalk","is_unreachable":false,"span":{"length":55,"hazards":[]}}],`,
  `"last_span":{"length":10,"hazards":[]},"unit":"meters","timings":{"pace":"steady","testing":6,"freeing_lid":10,"closing_lane":25}},`,
  `"spares":["Orange","Blue"],"standing":{"box":10},"results":[`,
  `{"box_id":8,"toward_cabinet":"continuous","toward_button":"open"},`,
  `{"box_id":10,"toward_cabinet":"open","toward_button":"continuous"}],"spare_results":[]}`,
]

test "an older job takes 10 minutes to splice, and a new time outlasts a reload and a new job" {
  tab = open_tab("/")
  tab.store(:unsent, "job", saved_without_splicing.join(""))
  tab.reload()
  expect result_titles(tab) == ["Box 8 · New hydrant", "Box 10 · Creek culvert"]
  expect bypass_time(tab) == "About 29 min if the spare passes."
  tab.click("Describe the cable")
  expect tab.value(splicing) == "10"
  for entry in ["0", "1000"] {
    tab.type(splicing, entry)
    tab.press("enter")
  }

  expect notices(tab) == ["{splicing}: Enter whole minutes from 0 to 999."]
  tab.click("Find the break")
  expect bypass_time(tab) == "About 9 min if the spare passes."
  tab.reload()
  tab.click("Describe the cable")
  expect tab.value(splicing) == "0"
  start_job(tab, 3)
  tab.click("Describe the cable")
  expect tab.value(splicing) == "0"
}

test "an older job allows lane closures, and a day with none outlasts a reload but not a new job" {
  (tab, no_closures) = (open_tab("/"), "No lane closures today")

  // This is, byte for byte, what the page saved just before it had that checkbox.
  saved =
    saved_without_splicing.join("").replace(`"closing_lane":25`, `"closing_lane":25,"splicing":10`)
  tab.store(:unsent, "job", saved)
  tab.reload()
  expect not tab.is_checked(no_closures) and advice(tab) == "Box 9 · Depot driveway"
  tab.click(no_closures)
  tab.reload()
  expect tab.is_checked(no_closures) and advice(tab) == "The break is between box 8 and box 10"
  tab.click("New job")
  tab.click(each("Start", "Use the example"))
  tab.click("Find the break")
  expect not tab.is_checked(no_closures)
}
