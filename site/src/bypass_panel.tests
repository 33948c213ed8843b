import test_tabs { css, open_tab }
import ./steps { find_the_break, record, record_spare, skip, toggle_unreachable, verdict }

with test_tabs

test "the spares are requested in turn, until one tests good" {
  tab = open_tab("/")
  find_the_break(tab)
  expect verdict(tab) == "Not known yet. Test Orange between box 7 and box 8."
  record_spare(tab, "Failed")
  expect verdict(tab) == "Not known yet. Test Blue between box 7 and box 8."
  expect tab.is_disabled("Record spare")
  record_spare(tab, "Good")
  expect verdict(tab) == "Yes. Blue tested good between box 7 and box 8."
  expect tab.has_text(css(".verdict"), "Splice it in at box 7 and at box 8.")
  expect tab.texts(css(".conditions .badge")) == ["Orange: failed", "Blue: good"]

  tab.click("Remove spare test 2")
  record_spare(tab, "Failed")
  expect verdict(tab) == "No. Every spare has failed between box 7 and box 8."
}

test "a good test that misses the gap gives no bypass, and one over the whole cable does" {
  tab = open_tab("/")
  find_the_break(tab)
  tab.type("Tested to", "Cabinet")
  expect tab.is_visible("That doesn't cover the whole gap.")
  record_spare(tab, "Good")
  expect tab.is_visible("Good between the cabinet and box 7")
  expect verdict(tab) == "Not known yet. Test Orange between box 7 and box 8."

  tab.type("Spare", "Blue")
  tab.type("Tested from", "Button")
  tab.type("Tested to", "Cabinet")
  record_spare(tab, "Good")
  expect verdict(tab) == "Yes. Blue tested good between box 7 and box 8."
}

test "a spare's test needs two different places that can be reached" {
  tab = open_tab("/")
  record(tab, "continuous", "open")
  record(tab, "open", "continuous")
  skip(tab)
  expect verdict(tab) == "Not known yet. Test Orange between box 8 and box 10."
  expect tab.count(css(".bypass option[value='8']")) == 2
  expect tab.count(css(".bypass option[value='9']")) == 0
  tab.type("Outcome", "Good")
  tab.type("Tested to", "Box 8 · New hydrant")
  expect tab.is_disabled("Record spare")
}

test "while a box at the gap's end is unreachable, a failure stands and a good test falls short" {
  (box, gap) = each((7, "box 6 and box 8"), (8, "box 7 and box 9"))
  tab = open_tab("/")
  find_the_break(tab)
  record_spare(tab, "Failed")
  record_spare(tab, "Good")
  toggle_unreachable(tab, box)
  tab.reload()
  expect tab.texts(css(".conditions .badge")) == ["Orange: failed", "Blue: not proven"]
  expect verdict(tab) == "Not known yet. Test Blue between {gap}."
  expect tab.texts(css(".results li span"))[2..]
    == ["Failed between box 7 and box 8", "Good between box 7 and box 8"]

  toggle_unreachable(tab, box)
  expect verdict(tab) == "Yes. Blue tested good between box 7 and box 8."
}

test "a bypass is withdrawn when its spare is taken off the list" {
  tab = open_tab("/")
  find_the_break(tab)
  record_spare(tab, "Failed")
  record_spare(tab, "Good")
  tab.click("Remove: Blue")
  expect verdict(tab) == "No. Every spare has failed between box 7 and box 8."
}

test "the spare that she chose is the one that's recorded, though she walked to its other end" {
  tab = open_tab("/")
  find_the_break(tab)
  tab.type("Spare", "Blue")
  tab.type("You are at", "Box 8 · New hydrant")
  record_spare(tab, "Good")
  expect verdict(tab) == "Yes. Blue tested good between box 7 and box 8."
}
