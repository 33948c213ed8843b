// Once a spare has tested good, she may have spliced it in and reconnected the cable.
import test_tabs { BrowserTab, css, open_tab }
import ./job { BoxResult }
import ./small_jobs { show, suspecting, test_spare }
import ./steps {
  advice, badges, find_by_the_lane, find_the_break, move_box, narrow, record_spare_over, remove_box,
  report, verdict,
}

with test_tabs

const warning = "If the cable has been reconnected, first disconnect it and prove it dead. Before a test at a box, take out any bypass and put the straps back."

fn times_warned(text: Str) -> Int { text.split_text(warning).list().size - 1 }

// How often the page gives it, and how often the report does.
fn warnings(tab: BrowserTab) -> List<Int> {
  [tab.screen(), report(tab)].map(text => times_warned(text))
}

test "a box that's requested after a spare has tested good comes with the warning" {
  tab = open_tab("/")
  narrow(tab)
  expect warnings(tab) == [0, 0]
  record_spare_over(tab, "Orange", "8", "10", "Failed")
  expect warnings(tab) == [0, 0]
  record_spare_over(tab, "Blue", "8", "10", "Good")
  expect advice(tab) == "Box 9 · Depot driveway" and warnings(tab) == [1, 1]
  tab.reload()
  expect warnings(tab) == [1, 1]
  tab.click("No lane closures today")
  expect verdict(tab).starts_with("Yes.") and warnings(tab) == [0, 0]
}

test "so does a spare's test that's asked for after another has tested good" {
  tab = open_tab("/")
  find_by_the_lane(tab)
  record_spare_over(tab, "Blue", "8", "9", "Good")
  expect warnings(tab) == [0, 0]
  tab.click("No lane closures today")
  expect verdict(tab) == "Not known yet. Test Orange between box 8 and box 10."
  expect warnings(tab) == [1, 1]
}

test "a good test brings the warning even if the spare had failed between the same ends" {
  tab = open_tab("/")
  find_the_break(tab)
  for outcome in ["Failed", "Good"] { record_spare_over(tab, "Orange", "7", "8", outcome) }
  expect badges(tab) == ["Orange: failed", "Blue: not proven"]
  expect verdict(tab) == "Not known yet. Test Blue between box 7 and box 8."
  expect warnings(tab) == [1, 1]
  record_spare_over(tab, "Blue", "7", "8", "Failed")
  expect verdict(tab) == "No. Every spare has failed between box 7 and box 8."
  expect warnings(tab) == [0, 0]
  tab.click("Remove spare test 1")
  expect verdict(tab) == "Yes. Orange tested good between box 7 and box 8."
}

test "moving a box stretches a good test, and the search goes on with the warning" {
  tab = open_tab("/")
  find_the_break(tab)
  record_spare_over(tab, "Orange", "7", "8", "Good")
  move_box(tab, 8, "down", 3)
  expect advice(tab).starts_with("Box ") and warnings(tab) == [1, 1]
  expect verdict(tab) == "Yes. Orange tested good between box 7 and box 11."
  tab.click("Undo")
  expect verdict(tab) == "Yes. Orange tested good between box 7 and box 8."
}

test "the warning goes with the last good test, as when a box at its end is removed" {
  tab = open_tab("/")
  narrow(tab)
  record_spare_over(tab, "Orange", "7", "11", "Good")
  expect warnings(tab) == [1, 1]
  remove_box(tab, 11)
  tab.click("Find the break")
  expect advice(tab) == "Box 9 · Depot driveway" and warnings(tab) == [0, 0]
  expect verdict(tab) == "Not known yet. Test Orange between box 8 and box 10."
  tab.click("Undo")
  expect warnings(tab) == [1, 1]
}

// Each is a spare's name, the ends of its test, and whether it was good. Green isn't listed.
const histories: List<List<(Text, Size, Size, Bool)>> = [
  [],
  [("Red", 1, 2, false)],
  [("Red", 0, 4, true)],
  [("Blue", 3, 4, true)],
  [("Green", 0, 4, true)],
  [("Red", 0, 4, true), ("Red", 1, 2, false)],
  [("Red", 0, 4, true), ("Red", 1, 2, false), ("Blue", 1, 2, false)],
]

// It goes by the words that she reads, and not by how they were worked out.
fn expect_warning_if_asked(text: Str, has_passed: Bool) {
  request = ["Test next", "Not known yet. Test "].filter_map(it => text.find_bytes(it)).min()
  if has_passed and request is some(at) {
    expect text[..at].contains(warning) and times_warned(text) == 1
  } else {
    expect times_warned(text) == 0
  }
}

test "it's given once, ahead of the request, just if a spare has passed and a test is asked for" {
  set_time_limit(120s)
  (from, to) = each((0, 4), (1, 3), (1, 2))
  tab = open_tab("/")
  for history in histories {
    for change in ["nothing", "box 2 unreachable", "no spares", "a conflict"] {
      var job = suspecting(from, to)
      for (wire, one, other, is_good) in history { test_spare(edit job, wire, one, other, is_good) }
      match change {
        "box 2 unreachable" => job.set_marked(2, true)
        "no spares" => job.set_spares([])
        "a conflict" =>
          job.record(BoxResult { box_id: 2, toward_cabinet: :open, toward_button: :open })
        else => {}
      }

      show(tab, job)
      for text in [tab.screen(), report(tab)] {
        expect_warning_if_asked(text, history.any(it => it.3))
      }
    }
  }
}
