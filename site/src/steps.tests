// Steps and questions that the page tests share.
import test_tabs { BrowserTab, css }

pub fn record(tab: BrowserTab, toward_cabinet: Str, toward_button: Str) {
  tab.click("Toward the cabinet: {toward_cabinet}")
  tab.click("Toward the button: {toward_button}")
  tab.click("Record result")
}

pub fn record_at(tab: BrowserTab, box: Str, toward_cabinet: Str, toward_button: Str) {
  tab.click("Record a test at another box")
  tab.type("Tested at", box)
  record(tab, toward_cabinet, toward_button)
}

// In the example job, two tests put the break between boxes 7 and 8.
pub fn find_the_break(tab: BrowserTab) {
  record(tab, "open", "continuous")
  record(tab, "continuous", "open")
}

// In the example job, two tests leave the spans between boxes 8 and 10, and she's at box 10.
pub fn narrow(tab: BrowserTab) {
  record(tab, "continuous", "open")
  record(tab, "open", "continuous")
}

// In the example job, three tests put the break between boxes 8 and 9. She's at box 9, in a lane.
pub fn find_by_the_lane(tab: BrowserTab) {
  narrow(tab)
  record(tab, "open", "continuous")
}

pub fn unfold_bypass(tab: BrowserTab) {
  if tab.count(css(".early:not([open])")) > 0 { tab.click("Bypass it now?") }
}

pub fn record_spare(tab: BrowserTab, outcome: Str) {
  tab.type("Outcome", outcome)
  tab.click("Record spare")
}

pub fn record_spare_over(tab: BrowserTab, wire: Str, from: Str, to: Str, outcome: Str) {
  if not tab.is_visible("Record spare") { tab.click("Record a spare's test") }
  tab.type("Spare", wire)
  tab.type("Tested from", from)
  tab.type("Tested to", to)
  record_spare(tab, outcome)
}

pub fn verdict(tab: BrowserTab) -> Text { tab.texts(css(".verdict strong")).join("") }

pub fn bypass_time(tab: BrowserTab) -> Text { tab.texts(css(".verdict .time")).join("") }

pub fn obstacles(tab: BrowserTab) -> Text { tab.texts(css(".verdict .obstacles")).join("") }

pub fn badges(tab: BrowserTab) -> List<Text> { tab.texts(css(".conditions .badge")) }

pub fn report(tab: BrowserTab) -> Text {
  tab.click("Copy a report")
  tab.copied() else panic("nothing was copied")
}

pub fn set_minutes(tab: BrowserTab, label: Str, minutes: Int) {
  tab.click("Describe the cable")
  tab.type(label, "{minutes}")
  tab.click("Find the break")
}

pub fn start_job(tab: BrowserTab, box_count: Int) {
  tab.click("New job")
  tab.type("Boxes between the cabinet and the button", "{box_count}")
  tab.click("Start")
  tab.click("Show me where to test")
}

pub fn skip(tab: BrowserTab, why: Str = "I can't get there") {
  tab.click("It's unreachable")
  tab.click(why)
}

pub fn set_access(tab: BrowserTab, number: Int, access: Str) {
  tab.click("Describe the cable")
  tab.type("Access to box {number}", access)
  tab.click("Find the break")
}

pub fn toggle_unreachable(tab: BrowserTab, number: Int) {
  tab.click("Describe the cable")
  tab.click("Unreachable: box {number}")
  tab.click("Find the break")
}

pub fn remove_box(tab: BrowserTab, number: Int) {
  tab.click("Describe the cable")
  tab.click("Remove box {number}")
}

// Moves the box by the keyboard, "up" or "down" the list.
pub fn move_box(tab: BrowserTab, number: Int, direction: Str, places: Size) {
  tab.click("Describe the cable")
  tab.focus(css("li:has([aria-label='Landmark of box {number}']) > button"))
  tab.press("space")
  for _ in 0..places { tab.press(direction) }
  tab.press("space")
  tab.click("Find the break")
}

pub fn advice(tab: BrowserTab) -> Text { tab.texts(css("#advice")).join("") }

// The request's three times: the walk, at the box, and to finish.
pub fn request_times(tab: BrowserTab) -> List<Text> { tab.texts(css(".costs dt + dd")) }

pub fn time_to_finish(tab: BrowserTab) -> Text { request_times(tab)[2] }

// The heading of each entry under "Results".
pub fn result_titles(tab: BrowserTab) -> List<Text> { tab.texts(css(".results strong")) }

// Each span's label in the drawing, with a dash for one that's drawn as cleared.
pub fn chances(tab: BrowserTab) -> Text {
  tab.texts(css(".chance")).map(it => if it.is_empty() { "-" } else { it }).join(" ")
}

// Each span's length in the drawing.
pub fn lengths(tab: BrowserTab) -> List<Int> {
  tab.texts(css(".length"))
    .map(it => it.cut(' ').0.replace(",", "").to_int() else panic("no length"))
}

pub fn notices(tab: BrowserTab) -> List<Text> { tab.texts(css(".toast > :first-child")) }
