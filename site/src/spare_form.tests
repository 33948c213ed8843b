// Whatever she does between choosing a spare's test and recording it, the form has either just what
// she chose, or nothing of hers at all.
import test_tabs { BrowserTab, css, open_tab }
import ./steps {
  entered, find_the_break, record_at, record_spare, remove_box, toggle_unreachable, verdict,
}

with test_tabs

// Each of these leaves the job as it was, so only the form can tell that it happened.
table Detour           | keeps_entry: Bool {
  other_screen         | true
  conflict_undone      | true
  conflict_elsewhere   | true
  search_resumed       | true
  walk                 | true
  other_spare_unlisted | true
  other_box_marked     | true
  other_box_removed    | true
  new_job_canceled     | true
  spare_unlisted       | false
  end_marked           | false
  end_in_closed_lane   | false
  end_removed          | false
  recorded             | false
  new_job              | false
  new_job_elsewhere    | false
  reload               | false
}

fn click_all(tab: BrowserTab, labels: [Str]) {
  for label in labels { tab.click(label) }
}

fn in_another_tab(take_steps: fn(BrowserTab)) {
  other = open_tab("/")
  take_steps(other)
  other.click("Undo")
  other.close()
}

fn Detour.make(self, tab: BrowserTab) {
  match self {
    :other_screen => return click_all(tab, ["Describe the cable", "Find the break"])
    :conflict_undone => record_at(tab, "Box 2 · Pharmacy", "open", "open")
    :conflict_elsewhere =>
      return in_another_tab(other => record_at(other, "Box 2 · Pharmacy", "open", "open"))
    :search_resumed => tab.click("Remove result 2")
    :walk => tab.type("You are at", "Button")
    :other_spare_unlisted => tab.click("Remove: Orange")
    :other_box_marked => toggle_unreachable(tab, 8)
    :other_box_removed => remove_box(tab, 5)
    :new_job_canceled => return click_all(tab, ["New job", "Cancel"])
    :spare_unlisted => tab.click("Remove: Blue")
    :end_marked => toggle_unreachable(tab, 3)
    :end_in_closed_lane => tab.click("No lane closures today")
    :end_removed => remove_box(tab, 3)
    :recorded => record_spare(tab, "Failed")
    :new_job => click_all(tab, ["New job", "Use the example"])
    :new_job_elsewhere =>
      return in_another_tab(other => click_all(other, ["New job", "Use the example"]))
    :reload => return tab.reload()
  }

  click_all(tab, ["Undo", "Find the break"])
}

// None of it is what the page asks for, which is Orange between boxes 7 and 8.
fn enter(tab: BrowserTab) {
  tab.type("Spare", "Blue")
  tab.type("Outcome", "Good")
  tab.type("Tested from", "Box 3 · Bus shelter")
  tab.type("Tested to", "Box 9 · Depot driveway")
}

test "her choices outlast every detour, apart from those that clear them for good" {
  set_time_limit(120s)
  tab = open_tab("/")
  find_the_break(tab)
  enter(tab)
  var detours: List<Detour> = Detour.all
  if each(false, true) { detours.reverse() }
  for detour in detours {
    detour.make(tab)
    expected: List<Text> = if detour.keeps_entry {
      ["Blue", "good", "3", "9"]
    } else {
      ["Orange", "", "7", "8"]
    }

    expect (detour, entered(tab)) == (detour, expected)
    if not detour.keeps_entry { enter(tab) }
  }

  tab.click("Record spare")
  expect tab.texts(css(".results li"))[2..] == ["Spare: Blue Good between box 3 and box 9"]
  expect verdict(tab) == "Yes. Blue tested good between box 7 and box 8."
}
