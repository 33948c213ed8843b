// The expected times here come from a separate calculation, made with probabilities.
import test_tabs { css, open_tab }
import ./steps {
  advice, bypass_time, chances, find_the_break, narrow, record, record_at, record_spare,
  request_times, skip, start_job, time_to_finish, verdict,
}

with test_tabs

test "a search goes from box to box, and ends at the faulty span" {
  tab = open_tab("/")
  expect advice(tab) == "Box 8 · New hydrant"
  expect request_times(tab) == ["5 min", "6 min", "32 min"]
  expect tab.is_visible("320 m toward the button")
  expect tab.has_text(css(".advice"), "First disconnect the cable")

  record(tab, "continuous", "open")
  expect advice(tab) == "Box 10 · Creek culvert"
  expect request_times(tab) == ["2 min", "6 min", "22 min"]
  expect chances(tab) == "- - - - - - - - 6% 21% 63% 8% 1%"

  record(tab, "open", "continuous")
  expect advice(tab) == "Box 9 · Depot driveway"
  expect request_times(tab) == ["1 min", "31 min", "32 min"]
  expect tab.is_visible("50 m toward the cabinet") and tab.is_visible("close the lane first")

  record(tab, "continuous", "open")
  expect advice(tab) == "The break is between box 9 and box 10"
  expect tab.is_visible("Box 9 · Depot driveway → Box 10 · Creek culvert, 50 m of cable")
  expect chances(tab) == "- - - - - - - - - 100% - - -"
  expect tab.texts(css(".span.faulty .length")) == ["50 m"]
  expect tab.is_focused(css("#advice"))
}

test "the choice follows where she stands, and half an answer doesn't follow it" {
  tab = open_tab("/")
  tab.click("Toward the cabinet: open")
  tab.type("You are at", "Button")
  expect advice(tab) == "Box 10 · Creek culvert"
  expect tab.attribute(css(".technician"), "style") is some(here) and here.contains("left: 100%")
  expect tab.attribute(css(".target"), "style") is some(next) and next.contains("left: 76.92")
  tab.click("Toward the button: continuous")
  expect tab.is_disabled("Record result")
}

test "on a phone, she's asked where she is above the request that it decides" {
  tab = open_tab("/")
  tab.resize(390, 800)
  expect tab.bounding_box("You are at").y < tab.bounding_box(css(".eyebrow", text: "Test next")).y
  expect advice(tab) == "Box 8 · New hydrant"
  tab.type("You are at", "Button")
  expect advice(tab) == "Box 10 · Creek culvert" and time_to_finish(tab) == "30 min"
}

test "where she is comes just above the advice, or beside its top, at any width and stage" {
  set_time_limit(120s)
  tab = open_tab("/")
  match each("a request", "unreachable boxes", "a fault", "a conflict") {
    "unreachable boxes" => for _ in 0..3 { skip(tab) }
    "a fault" => find_the_break(tab)
    "a conflict" => record(tab, "open", "open")
    else => {}
  }

  for width in [340, 390, 959, 960, 1280] {
    tab.resize(width, 800)
    (field, card) = (tab.bounding_box("You are at"), tab.bounding_box(css(".advice")))
    closures = tab.bounding_box(css(".closures"))
    expect 0.0 < closures.y - (field.y + field.height) < 20.0 and closures.x == field.x
    is_just_above = 0.0 < card.y - (closures.y + closures.height) < 50.0
    is_beside = field.x > card.x + card.width and 0.0 < field.y - card.y < 60.0
    expect (width, is_just_above, is_beside) == (width, width < 960, width >= 960)
  }
}

test "an unreachable box is passed over, from wherever she found that out" {
  tab = open_tab("/")
  skip(tab)
  expect advice(tab) == "Box 7 · Bakery" and tab.is_visible("260 m toward the button")
  expect tab.texts(css(".unreachable .pit")) == ["8"]
  tab.click("Reachable now: box 8")
  skip(tab, why: "I'm there, but can't open it")
  expect advice(tab) == "Box 7 · Bakery" and tab.is_visible("60 m toward the cabinet")
}

test "a search that an unreachable box cuts short goes on once it can be reached" {
  tab = open_tab("/")
  narrow(tab)
  skip(tab)
  expect advice(tab) == "The break is between box 8 and box 10"
  expect tab.has_text(css(".fault"), "That's 2 spans.")
  expect chances(tab) == "- - - - - - - - 23% 77% - - -"
  tab.click("Reachable now: box 9")
  expect advice(tab) == "Box 9 · Depot driveway"
}

test "a break in the last span comes with a warning about that end's strap" {
  tab = open_tab("/")
  for _ in 0..4 { record(tab, "continuous", "open") }
  expect advice(tab) == "The break is between box 12 and the button"
  expect tab.texts(css(".fault .alert"))
    == ["Check the ground strap at the button. A loose one reads just like this break."]
}

test "so does a break in the first span, whose bypass starts at the cabinet" {
  tab = open_tab("/")
  record_at(tab, "Box 1 · Cabinet apron", "open", "continuous")
  expect advice(tab) == "The break is between the cabinet and box 1"
  expect tab.texts(css(".fault .alert"))
    == ["Check the ground strap at the cabinet. A loose one reads just like this break."]
  expect verdict(tab) == "Not known yet. Test Orange between the cabinet and box 1."
  expect bypass_time(tab) == "About 26 min if the spare passes."
}

test "the same reading both ways is reported, and no box is requested" {
  both = each("open", "continuous")
  tab = open_tab("/")
  record(tab, both, both)
  expect advice(tab) == "One break can't explain these results"
  expect tab.has_text(css(".conflict"), "The wire is {both} both ways from box 8.")
  expect tab.count(css(".target")) == 0
  expect not chances(tab).contains("%")
}

test "a result can be undone and redone, and outlasts a reload" {
  tab = open_tab("/")
  record(tab, "open", "continuous")
  tab.click("Undo")
  expect advice(tab) == "Box 8 · New hydrant" and tab.is_visible("320 m toward the button")
  tab.click("Redo")
  tab.reload()
  expect advice(tab) == "Box 7 · Bakery"
}

test "two tabs share a job, and neither can undo the other's result" {
  (first, second) = (open_tab("/"), open_tab("/"))
  second.click("Toward the cabinet: open")
  record(first, "continuous", "open")
  expect second.count(css("[aria-pressed=true]")) == 0
  record(second, "continuous", "open")
  expect advice(first) == "Box 11 · Park gate" and first.is_disabled("Undo")
}

test "the first test that's asked for comes with the warning, whatever its kind, and no later one" {
  tab = open_tab("/")
  start_job(tab, 2)
  tab.click("Describe the cable")
  tab.type("Spare wires in the cable", "Core 7,Core 8,")
  for number in 1..=2 {
    if each(false, true) { tab.click("Unreachable: box {number}") }
  }

  tab.click("Find the break")
  expect tab.has_text(css("main"), "First disconnect the cable")
  if tab.is_visible("Record result") {
    record(tab, "continuous", "open")
  } else {
    record_spare(tab, "Failed")
  }

  expect not tab.has_text(css("main"), "First disconnect the cable")
}

test "a spare's test ends its own first warning, and leaves the one for the first box" {
  at_box =
    "First disconnect the cable, prove it dead, and strap the button's wire to ground at both ends."
  for_spare = "First disconnect the cable, and prove it dead."
  tab = open_tab("/")
  tab.click("Bypass it now?")
  expect tab.is_visible(at_box) and tab.is_visible(for_spare)
  record_spare(tab, "Failed")
  expect tab.is_visible(at_box) and not tab.is_visible(for_spare)
}
