// A phone freezes a tab that's out of sight. That tab misses what another one saves meanwhile, so
// its next press is made on a picture of the job that's out of date.
import json
import test_tabs { BrowserTab, css, open_tab }
import ./job { BoxResult, Job }
import ./span { Span }
import ./steps {
  advice, badges, find_the_break, notices, record, record_at, record_spare, result_titles, skip,
  start_job,
}

with test_tabs

const beyond_box_2 = BoxResult { box_id: 2, toward_cabinet: :continuous, toward_button: :open }
const refusal = "That did nothing, because another tab had changed the job."

fn change_unheard(tab: BrowserTab, make_change: fn(edit Job)) {
  var job = json.decode<Job>(tab.stored(:unsent, "job") else panic("nothing is saved yet"))
  make_change(edit job)
  tab.store(:unsent, "job", json.encode(job), is_heard: false)
}

// Takes the steps in another tab, whose save this one doesn't hear of.
fn steps_unheard(tab: BrowserTab, take_steps: fn(BrowserTab)) {
  other = open_tab("/", browser: "other")
  other.store(:unsent, "job", tab.stored(:unsent, "job"))
  take_steps(other)
  tab.store(:unsent, "job", other.stored(:unsent, "job"), is_heard: false)
}

test "neither Undo nor Redo erases a result that the tab hadn't heard of" {
  tab = open_tab("/")
  find_the_break(tab)
  tab.click("Undo")
  change_unheard(tab, job => job.record(beyond_box_2))
  tab.click(each("Undo", "Redo"))
  tab.reload()
  expect result_titles(tab) == ["Box 8 · New hydrant", "Box 2 · Pharmacy"]
}

test "a result is added to one that the tab hadn't heard of" {
  tab = open_tab("/")
  record(tab, "open", "continuous")
  change_unheard(tab, job => job.record(beyond_box_2))
  record(tab, "continuous", "open")
  expect result_titles(tab) == ["Box 8 · New hydrant", "Box 2 · Pharmacy", "Box 7 · Bakery"]
}

test "removing a result that has already gone doesn't remove the next one" {
  tab = open_tab("/")
  find_the_break(tab)
  change_unheard(tab, job => job.remove_result(0, copy job.results[0]))
  tab.click("Remove result 1")
  expect result_titles(tab) == ["Box 7 · Bakery"]
}

test "removing a spare's test that has already gone doesn't forget another's failure" {
  tab = open_tab("/")
  find_the_break(tab)
  for _ in 0..2 { record_spare(tab, "Failed") }
  change_unheard(tab, job => job.remove_spare_result(0, copy job.spare_results[0]))
  tab.click("Remove spare test 1")
  expect result_titles(tab) == ["Box 8 · New hydrant", "Box 7 · Bakery", "Spare: Blue"]
}

test "a spare's test to a box that has gone isn't recorded" {
  tab = open_tab("/")
  find_the_break(tab)
  change_unheard(tab, job => job.remove_box(8))
  record_spare(tab, "Good")
  expect result_titles(tab) == ["Box 7 · Bakery"]
  expect tab.is_visible(refusal)
}

test "arriving at a box that has gone doesn't put her back at the cabinet" {
  tab = open_tab("/")
  tab.type("You are at", "Button")
  change_unheard(tab, job => job.remove_box(10))
  skip(tab, why: "I'm there, but can't open it")
  expect tab.is_visible("Walk from the button")
}

test "she's put at the box that she chose, though its number has changed" {
  tab = open_tab("/")
  tab.type("You are at", "Button")
  change_unheard(tab, job => job.remove_box(1))
  tab.type("You are at", "Box 7 · Bakery")
  expect tab.is_visible("Walk from box 6")
}

test "looking for unheard changes doesn't undo more than one result that couldn't be saved" {
  tab = open_tab("/")
  tab.type("You are at", "Box 1 · Cabinet apron")
  tab.set_storage_full(true)
  find_the_break(tab)
  tab.click("Undo")
  expect result_titles(tab) == ["Box 8 · New hydrant"]
  tab.click("Redo")
  expect result_titles(tab) == ["Box 8 · New hydrant", "Box 7 · Bakery"]
}

test "results that couldn't be saved are still there when the tab is shown again" {
  tab = open_tab("/")
  tab.type("You are at", "Box 1 · Cabinet apron")
  tab.set_storage_full(true)
  find_the_break(tab)
  tab.hide()
  tab.show()
  expect result_titles(tab) == ["Box 8 · New hydrant", "Box 7 · Bakery"]
}

// A browser that's killed puts the :local area back as it was up to a minute before.
test "a result outlasts a browser that's killed" {
  tab = open_tab("/")
  record(tab, "open", "continuous")
  on_disk = tab.stored(:local, "job")
  record(tab, "continuous", "open")
  tab.store(:local, "job", on_disk, is_heard: false)
  tab.reload()
  expect result_titles(tab) == ["Box 8 · New hydrant", "Box 7 · Bakery"]
}

test "a result from the old street isn't recorded in a new job that the tab hadn't heard of" {
  tab = open_tab("/")
  steps_unheard(tab, other => start_job(other, 12))
  record(tab, "open", "continuous")
  expect result_titles(tab) == []
}

test "a reading that's being entered isn't carried into another tab's new job" {
  (first, second) = (open_tab("/"), open_tab("/"))
  first.click("Record a test at another box")
  first.type("Tested at", "Box 2 · Pharmacy")
  first.click("Toward the cabinet: open")
  start_job(second, 12)
  expect first.count(css("[aria-pressed=true]")) == 0
}

// Each way to edit a job, and the screen that it's made on.
table Press      | screen: Str {
  requested_test | "Find the break"
  other_test     | "Find the break"
  skip           | "Find the break"
  walk           | "Find the break"
  no_closures    | "Find the break"
  landmark       | "Describe the cable"
  last_length    | "Describe the cable"
  hazard         | "Describe the cable"
  add_box        | "Describe the cable"
  remove_box     | "Describe the cable"
  location       | "Describe the cable"
  timing         | "Describe the cable"
  spare          | "Describe the cable"
}

// Does all of a press but its last step.
fn Press.begin(self, tab: BrowserTab) {
  tab.click(@screen)
  if self == :other_test {
    tab.click("Record a test at another box")
    tab.type("Tested at", "2")
  }

  match self {
    :requested_test | :other_test => tab.click("Toward the cabinet: open")
    :skip => tab.click("It's unreachable")
    :landmark => tab.type("Landmark of box 2", "Oak tree")
    :last_length => tab.type("Length before the button", "77")
    :add_box => tab.type("Landmark of the next box", "Gym")
    :location => tab.type("Location", "Elm and 3rd")
    :timing => tab.type("Minutes to test at a box", "9")
    :spare => tab.type("Spare wires in the cable", "Core 7")
    :walk | :no_closures | :hazard | :remove_box => {}
  }
}

fn Press.finish(self, tab: BrowserTab) {
  match self {
    :requested_test | :other_test => {
      tab.click(css("form:has([aria-pressed=true]) [aria-label='Toward the button: open']"))
      tab.click(css("form:has([aria-pressed=true]) .primary"))
    }
    :skip => tab.click("I can't get there")
    :walk => tab.type("You are at", "Button")
    :no_closures => tab.click("No lane closures today")
    :hazard => tab.click("Flooding before box 2")
    :remove_box => tab.click("Remove box 2")
    else => tab.press("enter")
  }
}

// The example makes a new job that looks just like the old one.
fn start_another_job(tab: BrowserTab, is_example: Bool) {
  tab.click("New job")
  tab.click(if is_example { "Use the example" } else { "Start" })
}

test "a press changes the saved job just if that's the one that it was made on" {
  set_time_limit(120s)
  missed = each("a result", "a blank job", "the example")
  is_same_job = missed == "a result"
  (tab, other) = (open_tab("/"), open_tab("/", browser: "other"))
  if is_same_job {
    record(other, "open", "continuous")
  } else {
    start_another_job(other, missed == "the example")
  }

  others_save = other.stored(:unsent, "job")
  for press in Press.all {
    tab.store(:unsent, "job", none)
    tab.reload()
    press.begin(tab)
    tab.store(:unsent, "job", others_save, is_heard: false)
    press.finish(tab)
    expect (press, tab.stored(:unsent, "job") != others_save) == (press, is_same_job)
    expect tab.is_visible(refusal) == not is_same_job
    expect tab.has_text(css("body"), "Removed box 2") == (press == :remove_box and is_same_job)
  }
}

test "nothing that's half entered is left on the screen when another tab starts a job" {
  set_time_limit(120s)
  is_example = each(false, true)
  (first, second) = (open_tab("/"), open_tab("/"))
  for press in Press.all {
    press.begin(first)
    start_another_job(second, is_example)
    second.reload()
    second.click(press.screen)
    expect first.screen() == second.screen()
  }
}

test "a result at a box that has gone isn't counted at the one that was added in its place" {
  tab = open_tab("/")
  steps_unheard(tab, other => {
    for label in ["Describe the cable", "Remove box 12", "Add a box"] { other.click(label) }
  })

  record_at(tab, "Box 12 · School crossing", "open", "continuous")
  expect result_titles(tab) == []
  expect tab.is_visible(refusal)
}

test "a box's spans are joined, or not, at the lengths that another tab has given them" {
  (length, notice) = each((1000, "joined into one of 1,060 m."), (99_999, "add up to 100,059 m,"))
  tab = open_tab("/")
  tab.type("You are at", "Button")
  tab.click("Describe the cable")
  change_unheard(tab, job => job.change_box(9, box => box.span.length = length))
  tab.click("Remove box 8")
  expect notices(tab) is [shown] and shown.contains(notice)
}

test "an answer about a span isn't given to the longer one that another tab has made of it" {
  (gone, end) = each((8, "box 8"), (8, "box 9"), (12, "the button"))
  tab = open_tab("/")
  tab.type("You are at", "Button")
  tab.click("Describe the cable")
  change_unheard(tab, job => job.remove_box(gone))
  others_save = tab.stored(:unsent, "job")
  if each(false, true) {
    tab.click("Flooding before {end}")
  } else {
    tab.type("Length before {end}", "20")
    tab.press("enter")
  }

  expect tab.stored(:unsent, "job") == others_save and tab.is_visible(refusal)
}

test "adding a spare doesn't undo what another tab did to the list" {
  tab = open_tab("/")
  find_the_break(tab)
  record_spare(tab, "Good")
  change_unheard(tab, job => job.set_spares(["Blue", "Red"]))
  tab.type("Spare wires in the cable", "Core 7")
  tab.press("enter")
  expect badges(tab).sorted() == ["Blue: not proven", "Core 7: not proven", "Red: not proven"]
}

// The example with something changed beside each press's target. Box 8 is still requested.
fn edited_all_over() -> Job {
  var job = example.harbor_road()
  job.title = "Harbor Road"
  job.record(beyond_box_2)
  job.stand_at(:box(8))
  job.set_marked(1, true)
  job.set_spares(["Blue", "Red"])
  job.change_box(2, box => box.span = Span { length: 44, hazards: [:digging] })
  job.change_last_span(span => span.set_hazard(:flooding, true))
  job.change_timings(timings => timings.closing_lane = 30)
  job
}

test "a press has the same outcome whether or not the tab had heard of another's edits" {
  set_time_limit(120s)
  (press, tab) = (each(Press.all), open_tab("/"))
  var outcomes = List<Text>()
  for is_heard in [true, false] {
    tab.store(:unsent, "job", none)
    tab.store(:unsent, "job", json.encode(edited_all_over()), is_heard: is_heard)
    press.begin(tab)
    press.finish(tab)
    tab.reload()
    tab.click("Describe the cable")
    described = tab.screen()
    tab.click("Find the break")
    outcomes.push(described + tab.screen())
  }

  expect outcomes[0] == outcomes[1]
}

test "a spare's failure counts, though another tab has respelled its name" {
  tab = open_tab("/")
  find_the_break(tab)
  change_unheard(tab, job => job.set_spares(["ORANGE", "Blue"]))
  record_spare(tab, "Failed")
  expect badges(tab) == ["ORANGE: failed", "Blue: not proven"]
}

test "a tab that's shown again doesn't request a box that was marked unreachable meanwhile" {
  tab = open_tab("/")
  tab.hide()
  steps_unheard(tab, other => skip(other))
  tab.show()
  expect advice(tab) == "Box 7 · Bakery"
}

test "a tab that's shown again has just what a reload would give" {
  (tab, screen) = (open_tab("/"), each("Find the break", "Describe the cable"))
  tab.click(screen)
  for missed in [edited_all_over(), Job.blank("Elm", 3, 40, :feet).with_id("another")] {
    tab.hide()
    tab.store(:unsent, "job", json.encode(missed), is_heard: false)
    tab.show()
    fresh = open_tab("/")
    fresh.click(screen)
    expect tab.screen() == fresh.screen()
  }
}
