import test_tabs { css, open_tab }
import ./steps {
  badges, find_the_break, lengths, narrow, record_spare, request_times, set_access, verdict,
}

with test_tabs

test "the timings and the unit reach the advice" {
  tab = open_tab("/")
  narrow(tab)
  tab.type("You are at", "Cabinet")
  tab.click("Describe the cable")
  tab.type("Minutes to test at a box", "4")
  tab.type("Extra minutes to close a lane", "40")
  tab.type("Extra minutes to free a lid", "13")
  tab.type("Walking pace", "Slow, 40 m a minute")
  tab.click("Find the break")
  expect request_times(tab) == ["9 min", "44 min", "53 min"]

  tab.click("Describe the cable")
  tab.type("The lengths are in", "feet")
  set_access(tab, 9, "Buried or stuck lid")
  expect request_times(tab) == ["3 min", "17 min", "20 min"]
  expect tab.is_visible("365 ft toward the button") and tab.is_visible("free the lid first")
}

test "a spare that's found later can be added beside the verdict, and only once" {
  tab = open_tab("/")
  find_the_break(tab)
  for _ in 0..2 { record_spare(tab, "Failed") }
  for wire in ["BLUE", "Core 7"] {
    tab.type("Spare wires in the cable", wire)
    tab.press("enter")
  }

  expect badges(tab) == ["Orange: failed", "Blue: failed", "Core 7: not proven"]
  expect verdict(tab) == "Not known yet. Test Core 7 between box 7 and box 8."
}

test "a length that's refused gets the range, and the old one stands" {
  tab = open_tab("/")
  tab.click("Describe the cable")
  tab.type("Length before box 2", each("12.5", "0", "100000"))
  tab.press("enter")
  expect tab.has_text(css("body"), "Length before box 2: Enter a whole number from 1 to 99,999.")
  expect lengths(tab)[1] == 45 and tab.value("Length before box 2") == "45"
}

test "minutes that are refused get the range, and the old time stands" {
  tab = open_tab("/")
  tab.click("Describe the cable")
  tab.type("Minutes to test at a box", "-1")
  tab.click("Find the break")
  expect tab.has_text(css("body"), "Minutes to test at a box: Enter whole minutes from 0 to 999.")
  expect request_times(tab)[1] == "6 min"
}
