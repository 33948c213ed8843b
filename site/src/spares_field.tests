import json
import test_tabs { BrowserTab, css, open_tab, role }
import ./job { Job }
import ./steps { badges, find_the_break, record, record_spare, start_job, verdict }

with test_tabs

const field = "Spare wires in the cable"

fn spare_names(tab: BrowserTab) -> List<Text> { badges(tab).map(it => it.cut(':').0) }

fn type_and_enter(tab: BrowserTab, typed: Str) {
  tab.type(field, typed)
  tab.press("enter")
}

test "Enter lists just the name that she typed, and nothing if it's empty or listed" {
  tab = open_tab("/")
  start_job(tab, 1)
  record(tab, "open", "continuous")
  type_and_enter(tab, "Red")
  record_spare(tab, "Failed")
  type_and_enter(tab, "Red")
  tab.press("enter")
  expect spare_names(tab) == ["Red"]
  expect verdict(tab) == "No. Every spare has failed between the cabinet and box 1."
  type_and_enter(tab, "A")
  expect verdict(tab) == "Not known yet. Test A between the cabinet and box 1."
  type_and_enter(tab, "White,")
  expect spare_names(tab) == ["Red", "A", "White"]
}

test "a name that she erases goes at Enter, and nothing takes its place" {
  tab = open_tab("/")
  find_the_break(tab)
  tab.click(role(:button, "Orange"))
  for _ in "Orange".chars { tab.press("backspace") }
  tab.press("enter")
  expect spare_names(tab) == ["Blue"]
  expect verdict(tab) == "Not known yet. Test Blue between box 7 and box 8."
}

// These are blank, listed, part of a color's name, a whole one, or like none.
const names: List<Text> = ["", " ", "Red", "red", "Re", "A", "b", "/", "White", "black", "Core 7"]

// A plain account of the list, which starts as Red and Blue. She may be correcting Blue.
fn expected_after(typed: Str, is_correction: Bool) -> List<Text> {
  kept: List<Text> = if is_correction { ["Red"] } else { ["Red", "Blue"] }
  if typed.is_blank() or typed.lower_ascii() == "red" { kept } else { kept + ["{typed}"] }
}

test "the list gains just what she typed, whichever keys she ends it with" {
  set_time_limit(120s)
  keys = each("enter", "enter enter", ", enter", "tab")
  is_correction = each(false, true)
  var job = Job.blank("", 0, 40, :meters)
  job.set_spares(["Red", "Blue"])
  tab = open_tab("/")
  for index, typed in names {
    tab.store(:unsent, "job", json.encode(job.with_id("{index}")))
    if is_correction { tab.click(role(:button, "Blue")) }
    tab.type(field, typed)
    for key in keys.words() { tab.press(key) }
    expect (typed, spare_names(tab)) == (typed, expected_after(typed, is_correction))
  }
}
