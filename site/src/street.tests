import json
import test_tabs { BrowserTab, css, open_tab, wait }
import ./job { BoxResult }
import ./readings { Continuity }
import ./steps { chances, find_the_break, narrow, record, record_at, record_spare, start_job }

with test_tabs

test "the street shows each span's length and chance" {
  tab = open_tab("/")
  expect tab.texts(css(".length")).join(",")
    == "10 m,45 m,60 m,55 m,50 m,15 m,25 m,60 m,45 m,50 m,40 m,55 m,10 m"

  // The weights add up to 1,470. The span that was dug up has 60 + 300 of that.
  expect tab.texts(css(".chance")).join(" ") == "1% 3% 14% 4% 3% 1% 2% 24% 3% 10% 30% 4% 1%"
}

fn left(tab: BrowserTab, selector: Str) -> F64 { tab.bounding_box(css(selector)).x }

fn right(tab: BrowserTab, selector: Str) -> F64 {
  left(tab, selector) + tab.bounding_box(css(selector)).width
}

fn is_at_box(tab: BrowserTab, x: F64, number: Int) -> Bool {
  pit = tab.bounding_box(css(".pit", text: "{number}"))
  (pit.x + pit.width / 2.0 - x).abs() < 1.0
}

test "the walk leads from her box to the next, and the bars are in proportion" {
  tab = open_tab("/")
  record(tab, "continuous", "open")

  // After a reload, nothing is partway through a transition.
  tab.reload()
  expect is_at_box(tab, left(tab, ".walk"), 8) and is_at_box(tab, right(tab, ".walk"), 10)
  expect is_at_box(tab, left(tab, ".target"), 10)
  flooded = tab.bounding_box(css(".span:nth-child(10) .bar")).height
  wet_splice = tab.bounding_box(css(".span:nth-child(11) .bar")).height
  expect (flooded / wet_splice - 150.0 / 440.0).abs() < 0.01
}

test "the faulty span lies between its boxes, and a bypass is drawn once a spare has passed" {
  tab = open_tab("/")
  find_the_break(tab)
  expect is_at_box(tab, left(tab, ".faulty"), 7) and is_at_box(tab, right(tab, ".faulty"), 8)
  expect left(tab, ".faulty") < left(tab, ".break") < right(tab, ".faulty")
  expect tab.count(css(".jumper")) == 0
  record_spare(tab, "Good")
  expect is_at_box(tab, left(tab, ".jumper"), 7) and is_at_box(tab, right(tab, ".jumper"), 8)
}

test "a bypass is drawn while a test is still requested, once a spare has passed" {
  tab = open_tab("/")
  narrow(tab)
  expect tab.count(css(".jumper")) == 0
  record_spare(tab, "Good")
  expect is_at_box(tab, left(tab, ".jumper"), 8) and is_at_box(tab, right(tab, ".jumper"), 10)
  expect tab.texts(css(".flag")) == ["Next"]
}

test "on a phone, a long street scrolls to the requested box" {
  set_time_limit(120s)
  tab = open_tab("/")
  tab.resize(390, 800)
  start_job(tab, 40)
  tab.type("You are at", "Button")
  tab.reload()
  wait(1s)
  expect 0.0 < left(tab, ".target") < 390.0
}

test "a bypass is drawn and described over its ends, where those are wider than the fault" {
  tab = open_tab("/")
  find_the_break(tab)
  tab.click("Describe the cable")
  for number in [7, 8] { tab.click("Unreachable: box {number}") }
  tab.click("Show me where to test")
  record_spare(tab, "Good")
  expect is_at_box(tab, left(tab, ".jumper"), 5) and is_at_box(tab, right(tab, ".jumper"), 10)
  expect tab.has_text(css(".verdict"), "Splice it in at box 5 and at box 10.")
}

test "results that disagree are flagged at their own boxes" {
  tab = open_tab("/")
  record(tab, "continuous", "open")
  record_at(tab, "Box 5 · Mill St corner", "open", "continuous")
  expect is_at_box(tab, tab.bounding_box(css(".doubt", text: "←")).x, 5)
  expect is_at_box(tab, tab.bounding_box(css(".doubt", text: "→")).x, 8)
}

fn is_all_in_doubt(tab: BrowserTab) -> Bool {
  tab.texts(css(".span.suspect .chance")) == List.filled(13, "?")
    and tab.count(css(".span.cleared, .chance svg")) == 0
}

test "results that disagree put every span in doubt, until one is removed" {
  tab = open_tab("/")
  record(tab, "continuous", "open")
  record_at(tab, "Box 5 · Mill St corner", "open", "continuous")
  expect is_all_in_doubt(tab)
  expect tab.texts(css(".flag")) == ["←", "→"] and tab.count(css(".results li")) == 2
  expect tab.attribute(css("#street"), "aria-label")
    == "The results conflict, so every span is in doubt. You are at box 5."
  tab.click("Remove result 2")
  expect chances(tab) == "- - - - - - - - 6% 21% 63% 8% 1%"
  expect tab.count(css(".span.cleared .chance svg")) == 8
}

test "a lone result that's the same both ways puts every span in doubt" {
  (tab, both) = (open_tab("/"), each("open", "continuous"))
  record(tab, both, both)
  expect is_all_in_doubt(tab) and tab.texts(css(".flag")) == ["?"]
}

test "a result that's open both ways leaves cleared the spans that another one cleared" {
  tab = open_tab("/")
  record(tab, "continuous", "open")
  record_at(tab, "Box 5 · Mill St corner", "open", "open")
  expect chances(tab) == "- - - - - - - - ? ? ? ? ?" and tab.count(css(".span.cleared")) == 8
}

type BoxNumber = Int where 1 <= it <= 3
type Readings = List<(BoxNumber, Continuity, Continuity)> where it.size <= 3

test "a span is drawn as cleared just if a result cleared it and another is left" (
  taken: Readings,
) {
  var job = Job.blank("", 3, 30, :meters)
  for (box_id, toward_cabinet, toward_button) in taken {
    job.record(BoxResult { box_id, toward_cabinet, toward_button })
  }

  tab = open_tab("/")
  tab.store(:unsent, "job", json.encode(job))
  is_cleared = List.filled_by(4, span => {
    taken.any(((box, before, beyond)) => (if span < box { before } else { beyond }) == :continuous)
  })

  is_conflict = tab.is_visible("One break can't explain these results")
  for span, label in tab.texts(css(".chance")) {
    is_ticked = is_cleared[span] and is_cleared.has(false)
    expect (tab.count(css(".span.cleared:nth-child({span + 1})")) == 1) == is_ticked
    expect (label == "?") == (is_conflict and not is_ticked)
  }
}

test "two results that disagree at one box are flagged as pointing both ways" {
  tab = open_tab("/")
  record(tab, "open", "continuous")
  record_at(tab, "Box 8 · New hydrant", "continuous", "open")
  expect tab.texts(css(".doubt")) == ["←→"]
}

test "no flag covers the arrow on another, however close their boxes are" {
  tab = open_tab("/")
  tab.resize(340, 700)
  record(tab, "open", "continuous")
  record_at(tab, each("8", "9", "10"), "continuous", "open")
  expect tab.texts(css(".flag")).join("") == "←→"
  if tab.bounding_boxes(css(".flag")) is [under, over] {
    expect over.x > under.x + under.width / 2.0
  }
}

test "just the boxes that are slow to open have a sign above them" {
  tab = open_tab("/")
  expect tab.texts(css(".point:has(.obstacle svg) .pit")) == ["4", "6", "9"]
  expect tab.texts(css(".in_lane .pit")) == ["6", "9"]
}

test "pointing at a box gives its landmark" {
  tab = open_tab("/")
  tab.hover(css(".pit", text: "3"))
  wait(1s)
  expect tab.texts(css("[role=tooltip]")) == ["Box 3 · Bus shelter"]
}
