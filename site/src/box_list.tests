import json
import random
import test_tabs { BrowserTab, css, open_tab }
import ./job { Job }
import ./steps {
  advice, badges, chances, find_the_break, lengths, move_box, notices, record, record_at,
  record_spare, report, time_to_finish, toggle_unreachable, verdict,
}

with test_tabs

// This leaves the last five spans, which weigh 45, 150, 440, 55 and 10.
fn describe_after_one_test() -> BrowserTab {
  tab = open_tab("/")
  record(tab, "continuous", "open")
  tab.click("Describe the cable")
  tab
}

test "each answer about a span changes its chance, and none brings a cleared span back" {
  tab = describe_after_one_test()
  tab.click("Recent digging before the button")
  expect chances(tab) == "- - - - - - - - 5% 15% 44% 6% 31%"
  tab.click("Flooding before box 11")
  tab.type("Length before box 9", "295")
  tab.click("Old splice before box 2")
  expect chances(tab) == "- - - - - - - - 30% 15% 19% 6% 31%"
}

test "a length that isn't one is refused" {
  tab = describe_after_one_test()
  tab.type("Length before box 9", each("0", "-4", "", "far"))
  tab.press("enter")
  expect chances(tab) == "- - - - - - - - 6% 21% 63% 8% 1%"
}

test "a box's name, access and reachability all reach the advice" {
  tab = describe_after_one_test()
  tab.type("Access to box 10", "In a traffic lane")
  tab.type("Landmark of box 11", " Oak tree ")
  tab.click("Show me where to test")
  expect advice(tab) == "Box 11 · Oak tree"
  tab.click("Describe the cable")
  for number in 10..=12 { tab.click("Unreachable: box {number}") }
  tab.click("Find the break")
  expect advice(tab) == "Box 9 · Depot driveway"
}

test "a removed box takes its result along, and a new box doesn't inherit it" {
  tab = open_tab("/")
  record_at(tab, "Box 12 · School crossing", "continuous", "open")
  steps.remove_box(tab, 12)
  tab.type("Landmark of the next box", "Gym")
  tab.click("Add a box")
  expect tab.value("Landmark of box 12") == "Gym" and tab.value("Landmark of the next box") == ""
  expect not chances(tab).contains("-")
  tab.click("Find the break")
  expect tab.value("You are at") == "11"
}

fn hazards_before(tab: BrowserTab, place: Str) -> List<Text> {
  tab.texts(css("[aria-label$=' before {place}'][aria-pressed=true]"))
}

test "removing a box joins the spans on either side, and one Undo parts them again" {
  tab = open_tab("/")
  steps.remove_box(tab, 8)
  expect lengths(tab) == [10, 45, 60, 55, 50, 15, 25, 105, 50, 40, 55, 10]
  expect lengths(tab).sum() == 520 and hazards_before(tab, "box 8") == ["Recent digging"]
  expect notices(tab) == [
    "Removed box 8 and any tests made there. Its two spans were joined into one of 105 m. A spare's failure still counts.",
  ]

  expect chances(tab) == "1% 3% 14% 4% 3% 1% 2% 28% 10% 30% 4% 1%"
  tab.click("Find the break")
  expect advice(tab) == "Box 7 · Bakery" and time_to_finish(tab) == "38 min"

  tab.click("Undo")
  tab.click("Describe the cable")
  expect tab.value("Landmark of box 8") == "New hydrant" and lengths(tab)[7..9] == [60, 45]
  expect hazards_before(tab, "box 8") == ["Recent digging"] and hazards_before(tab, "box 9") == []
}

test "a hazard that both spans had counts once in the joined span" {
  tab = open_tab("/")
  steps.remove_box(tab, 10)
  expect lengths(tab)[9] == 90 and hazards_before(tab, "box 10") == ["Flooding", "Old splice"]
  expect tab.texts(css(".chance"))[9] == "36%"
}

test "the spans are joined at the first box, the last, and one that was just added" {
  (number, span, length) = each((1, 0, 55), (12, 11, 65), (13, 12, 40))
  tab = open_tab("/")
  tab.click("Describe the cable")
  if number == 13 { tab.click("Add a box") }
  tab.click("Remove box {number}")
  expect lengths(tab)[span] == length
  expect notices(tab) is [notice] and notice.contains("joined into one of {length} m.")
}

test "a break in a joined span is reported with its whole length" {
  tab = open_tab("/")
  find_the_break(tab)
  record_spare(tab, "Failed")
  record_spare(tab, "Good")
  steps.remove_box(tab, 8)
  tab.click("Find the break")
  expect chances(tab) == "- - - - - - - 38% 14% 42% 5% 1%"
  expect advice(tab) == "Box 9 · Creek culvert"

  record_at(tab, "Box 8 · Depot driveway", "open", "continuous")
  extent = "Box 7 · Bakery → Box 8 · Depot driveway, 105 m of cable"
  expect tab.is_visible(extent) and report(tab).contains(extent)
  expect badges(tab) == ["Orange: failed", "Blue: not proven"]
  expect verdict(tab) == "Not known yet. Test Blue between box 7 and box 8."
}

test "a box isn't removed if the joined span would be too long, and nothing changes" {
  tab = open_tab("/")
  tab.click("Describe the cable")
  tab.type("Length before box 8", "99,955")
  tab.click("Find the break")
  record_at(tab, "Box 8 · New hydrant", "open", "continuous")
  tab.type("You are at", "Button")
  tab.click("Undo")
  before = tab.stored(:unsent, "job")
  steps.remove_box(tab, 8)
  expect notices(tab) == [
    "Box 8 wasn't removed. Its two spans add up to 100,000 m, and a span can be at most 99,999 m.",
  ]

  expect tab.stored(:unsent, "job") == before and tab.is_enabled("Redo")
  expect lengths(tab)[7..9] == [99_955, 45] and chances(tab).ends_with("% - - - - -")
  tab.type("Length before box 8", "99,954")
  tab.click("Remove box 8")
  expect lengths(tab)[7..9] == [99_999, 50]
}

test "a box that's added can be tested" {
  tab = open_tab("/")
  for label in ["Describe the cable", "Add a box", "Find the break"] { tab.click(label) }
  record_at(tab, "Box 13", "continuous", "open")
  tab.reload()
  expect advice(tab) == "The break is between box 13 and the button"
}

test "a box that's moved into the faulty span is tested next" {
  tab = open_tab("/")
  find_the_break(tab)
  move_box(tab, 9, "up", 1)
  expect advice(tab) == "Box 8 · Depot driveway"
}

test "a box that was missed brings its own span into the faulty one" {
  tab = open_tab("/")
  find_the_break(tab)
  for label in ["Describe the cable", "Add a box"] { tab.click(label) }
  move_box(tab, 13, "up", 5)
  expect lengths(tab)[7..9] == [30, 60] and chances(tab) == "- - - - - - - 8% 92% - - - - -"
  expect advice(tab) == "Box 8"
}

test "a bypass is withdrawn when a box at its end becomes unreachable" {
  tab = open_tab("/")
  find_the_break(tab)
  record_spare(tab, "Good")
  toggle_unreachable(tab, 7)
  expect advice(tab) == "The break is between box 7 and box 8"
  expect verdict(tab) == "Not known yet. Test Orange between box 5 and box 8."
}

test "removing a box doesn't turn a spare that failed into a bypass" {
  tab = open_tab("/")
  find_the_break(tab)
  record_spare(tab, "Failed")
  tab.type("Spare", "Orange")
  tab.type("Tested from", "Cabinet")
  tab.type("Tested to", "Button")
  record_spare(tab, "Good")
  record_at(tab, "Box 9 · Depot driveway", "open", "continuous")
  steps.remove_box(tab, 8)
  tab.click("Find the break")
  expect badges(tab) == ["Orange: failed", "Blue: not proven"]
  expect verdict(tab) == "Not known yet. Test Blue between box 7 and box 8."
}

test "an id only ever means one box, however boxes come and go" {
  set_time_limit(120s)
  var picks = random.new(each(1, 2, 3)), landmarks = Map<Int, Text>()
  tab = open_tab("/")
  tab.type("You are at", "Button")
  for turn in 0..30 {
    tab.click("Describe the cable")
    box_count = tab.count(css(".pit"))
    match picks.below(8) {
      0 if box_count > 0 => tab.click("Remove box {box_count}")
      1 if box_count > 0 => tab.click("Remove box {picks.below(box_count) + 1}")
      2 | 3 if tab.is_enabled("Undo") => tab.click("Undo")
      4 if tab.is_enabled("Redo") => tab.click("Redo")
      5 => tab.reload()
      else => {
        tab.type("Landmark of the next box", "Pole {turn}")
        tab.click("Add a box")
        expect tab.count(css(".pit")) == box_count + 1
      }
    }

    saved = json.decode<Job>(tab.stored(:unsent, "job") else panic("nothing is saved"))
    for box in saved.cable.boxes {
      first_meant = copy landmarks.get_or_insert(box.id, box.landmark)
      expect box.landmark == first_meant
    }
  }
}
