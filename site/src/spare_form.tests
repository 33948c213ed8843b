// Whatever she does between choosing a spare's test and recording it, the form has either just what
// she chose, or nothing of hers at all.
import test_tabs { BrowserTab, css, open_tab }
import ./steps {
  find_by_the_lane, find_the_break, narrow, record, record_at, record_spare, remove_box,
  result_titles, set_access, set_minutes, skip, toggle_unreachable, unfold_bypass, verdict,
}

with test_tabs

fn form_values(tab: BrowserTab) -> List<Text> {
  ["Spare", "Outcome", "Tested from", "Tested to"].map(label => tab.value(label))
}

fn read_back(tab: BrowserTab) -> Text { tab.texts(css(".read-back")).join("") }

// None of it is what the page asks for.
fn enter(tab: BrowserTab, outcome: Str) {
  tab.type("Spare", "Blue")
  tab.type("Outcome", outcome)
  tab.type("Tested from", "Box 3 · Bus shelter")
  tab.type("Tested to", "Box 10 · Creek culvert")
}

// Box 8 is marked and a closure takes no time, so the page asks for Orange between boxes 7 and 9.
fn start_entering(outcome: Str) -> BrowserTab {
  tab = open_tab("/")
  find_the_break(tab)
  set_minutes(tab, "Extra minutes to close a lane", 0)
  set_access(tab, 10, "In a traffic lane")
  toggle_unreachable(tab, 8)
  enter(tab, outcome)
  tab
}

// What she may do meanwhile, in her own tab or elsewhere in another. `ends` are those that the form
// then has, which are the page's own if it has started over. A conflict leaves no form.
table Detour                  | keeps_entry: Bool | ends: Str {
  other_screen                | true              | "3 10"
  conflict                    | true              | ""
  conflict_elsewhere          | true              | ""
  search_resumed              | true              | "3 10"
  box_tested                  | true              | "3 10"
  walk                        | true              | "3 10"
  spare_added                 | true              | "3 10"
  other_spare_unlisted        | true              | "3 10"
  other_box_marked            | true              | "3 10"
  other_box_reopened          | true              | "3 10"
  other_box_removed           | true              | "3 9"
  other_box_removed_elsewhere | true              | "3 9"
  new_job_canceled            | true              | "3 10"
  spare_unlisted              | false             | "7 9"
  end_marked                  | false             | "7 9"
  end_marked_elsewhere        | false             | "7 9"
  end_in_closed_lane          | false             | "7 11"
  end_removed                 | false             | "6 8"
  far_end_removed_elsewhere   | false             | "7 9"
  recorded                    | false             | "7 9"
  new_job                     | false             | "0 13"
  new_job_elsewhere           | false             | "0 13"
  reload                      | false             | "7 9"
}

fn Detour.is_elsewhere(self) -> Bool { @name.ends_with("_elsewhere") }

fn Detour.changes_job(self) -> Bool { self is not :other_screen | :new_job_canceled | :reload }

// Returns the tab that it was made in.
fn Detour.make(self, own_tab: BrowserTab) -> BrowserTab {
  tab = if @is_elsewhere() { open_tab("/") } else { own_tab }
  match self {
    :other_screen => tab.click("Describe the cable")
    :conflict | :conflict_elsewhere => record_at(tab, "Box 2 · Pharmacy", "open", "open")
    :search_resumed => tab.click("Remove result 2")
    :box_tested => record_at(tab, "Box 2 · Pharmacy", "continuous", "open")
    :walk => tab.type("You are at", "Button")
    :spare_added => tab.type("Spare wires in the cable", "Core 7,")
    :other_spare_unlisted => tab.click("Remove: Orange")
    :other_box_marked => toggle_unreachable(tab, 7)
    :other_box_reopened => tab.click("Reachable now: box 8")
    :other_box_removed | :other_box_removed_elsewhere => remove_box(tab, 5)
    :new_job_canceled => for label in ["New job", "Cancel"] { tab.click(label) }
    :spare_unlisted => tab.click("Remove: Blue")
    :end_marked | :end_marked_elsewhere => toggle_unreachable(tab, 3)
    :end_in_closed_lane => tab.click("No lane closures today")
    :end_removed => remove_box(tab, 3)
    :far_end_removed_elsewhere => remove_box(tab, 10)
    :recorded => record_spare(tab, "Failed")
    :new_job | :new_job_elsewhere => for label in ["New job", "Use the example"] {
      tab.click(label)
    }
    :reload => tab.reload()
  }

  tab
}

test "a detour leaves her choices as they were, or else starts the whole form over" {
  set_time_limit(120s)
  (tab, detour) = (start_entering("Failed"), each(Detour.all))
  detour.make(tab).click("Find the break")
  if detour.ends.is_empty() {
    expect tab.count(css(".bypass")) == 0
    return
  }

  unfold_bypass(tab)
  choices: List<Text> = if detour.keeps_entry { ["Blue", "failed"] } else { ["Orange", ""] }
  expect form_values(tab)[..2] == choices and form_values(tab)[2..].join(" ") == detour.ends
}

// Each detour is undone before she looks, so only the form can tell that it happened.
test "her choices outlast every detour, apart from those that clear them for good" {
  set_time_limit(120s)
  tab = start_entering("Good")
  var detours: List<Detour> = Detour.all
  if each(false, true) { detours.reverse() }
  for detour in detours {
    made_in = detour.make(tab)
    if detour.changes_job() { made_in.click("Undo") }
    if detour.is_elsewhere() { made_in.close() } else { tab.click("Find the break") }
    expected: List<Text> = if detour.keeps_entry {
      ["Blue", "good", "3", "10"]
    } else {
      ["Orange", "", "7", "9"]
    }

    expect (detour, form_values(tab)) == (detour, expected)
    if not detour.keeps_entry { enter(tab, "Good") }
  }

  tab.click("Record spare")
  expect tab.texts(css(".results li"))[2..] == ["Spare: Blue Good between box 3 and box 10"]
  expect verdict(tab) == "Yes. Blue tested good between box 7 and box 9."
}

test "undoing an edit from before she began keeps her choices" {
  tab = start_entering("Failed")
  tab.click("Undo")
  expect form_values(tab) == ["Blue", "failed", "3", "10"]
}

test "a spare's test that she's entering is kept when the search ends, or goes on again" {
  tab = open_tab("/")
  narrow(tab)
  tab.type("Spare", "Blue")
  tab.type("Outcome", "Good")
  record(tab, "open", "continuous")
  expect form_values(tab) == ["Blue", "good", "8", "10"]
  tab.click("Undo")
  expect form_values(tab) == ["Blue", "good", "8", "10"]
}

test "a spare's test that she's entering starts over if one of its ends is in a lane" {
  (end, kept) = each(("9", ["", "10"]), ("11", ["good", "11"]))
  tab = open_tab("/")
  narrow(tab)
  tab.type("Tested to", end)
  tab.type("Outcome", "Good")
  tab.click("No lane closures today")
  expect tab.value("Outcome") == kept[0] and tab.value("Tested to") == kept[1]
}

test "the spare that she chose is the one that's recorded, though she walked to its other end" {
  tab = open_tab("/")
  find_the_break(tab)
  tab.type("Spare", "Blue")
  tab.type("You are at", "Box 8 · New hydrant")
  record_spare(tab, "Good")
  expect verdict(tab) == "Yes. Blue tested good between box 7 and box 8."
}

test "the spare that she chose is recorded, after a look at the cable and a conflict" {
  tab = open_tab("/")
  find_the_break(tab)
  tab.type("Spare", "Blue")
  tab.type("Tested to", "Box 10 · Creek culvert")
  for screen in ["Describe the cable", "Find the break"] { tab.click(screen) }
  record_at(tab, "Box 2 · Pharmacy", "open", "open")
  tab.click("Undo")
  tab.type("Outcome", "Good")
  expect read_back(tab) == "Blue: Good between box 7 and box 10"
  tab.click("Record spare")
  expect verdict(tab) == "Yes. Blue tested good between box 7 and box 8."
}

test "a form that she hasn't touched follows the test that's asked for" {
  tab = open_tab("/")
  find_the_break(tab)
  toggle_unreachable(tab, 8)
  tab.click("Remove: Orange")
  tab.click("Reachable now: box 8")
  expect form_values(tab) == ["Blue", "", "7", "8"]
}

test "a spare's test needs two different places that can be reached" {
  tab = open_tab("/")
  narrow(tab)
  skip(tab)
  expect verdict(tab) == "Not known yet. Test Orange between box 8 and box 10."
  expect tab.count(css(".bypass option[value='8']")) == 2
  expect tab.count(css(".bypass option[value='9']")) == 0
  tab.type("Outcome", "Good")
  tab.type("Tested to", "Box 8 · New hydrant")
  expect tab.is_disabled("Record spare")
}

test "the form reads back what it will record, once it has an outcome and two places" {
  tab = open_tab("/")
  find_by_the_lane(tab)
  expect read_back(tab) == ""
  tab.type("You are at", "Box 8 · New hydrant")
  tab.type("Outcome", "Good")
  expect read_back(tab) == "Orange: Good between box 8 and box 10"
  tab.type("Tested to", "9")
  expect read_back(tab) == "Orange: Good between box 8 and box 9"
  tab.type("Tested from", "10")
  tab.type("Outcome", "Failed")
  expect read_back(tab) == "Orange: Failed between box 9 and box 10"
  expect tab.is_visible("That doesn't cover the whole gap.")
  tab.type("Tested to", "10")
  expect read_back(tab) == ""
}

test "what's read back is what's recorded, though the boxes are renumbered meanwhile" {
  tab = start_entering("Failed")
  remove_box(open_tab("/"), 5)
  expect read_back(tab) == "Blue: Failed between box 3 and box 9"
  tab.click("Record spare")
  expect result_titles(tab).last() == "Spare: Blue"
  expect tab.texts(css(".results li span")).last() == "Failed between box 3 and box 9"
  expect read_back(tab) == ""
}
