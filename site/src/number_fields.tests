// Tries every field that takes a number, with each kind of entry.
import test_tabs { BrowserTab, css, open_blank_tab, open_tab }
import ./steps { lengths, notices, start_job }

with test_tabs

table Field    | label: Str                                 | least: Int | most: Int {
  length       | "Length before box 1"                      | 1          | 99_999
  last_length  | "Length before the button"                 | 1          | 99_999
  testing      | "Minutes to test at a box"                 | 0          | 999
  freeing_lid  | "Extra minutes to free a lid"              | 0          | 999
  closing_lane | "Extra minutes to close a lane"            | 0          | 999
  splicing     | "Minutes to splice a spare at one end"     | 0          | 999
  box_count    | "Boxes between the cabinet and the button" | 1          | 50
  new_length   | "A typical span's length"                  | 1          | 99_999
}

fn Field.open(self) -> BrowserTab {
  tab = open_tab("/")
  start_job(tab, 1)
  tab.click(if self is :box_count | :new_length { "New job" } else { "Describe the cable" })
  tab
}

test "these are all the fields that take a number" {
  tab = Field.length.open()
  tab.click("New job")
  expect tab.count(css("input[inputmode], input[type=number]")) == Field.all.size
}

test "a field that refuses an entry says what it takes, and changes nothing" {
  set_time_limit(120s)
  field = each(Field.all)
  tab = field.open()
  before = tab.stored(:unsent, "job")
  noun = if field.least == 0 { "whole minutes" } else { "a whole number" }
  rule = "{field.label}: Enter {noun} from {field.least} to {field.most.with_commas()}."
  for entry in ["{field.least - 1}", "{field.most + 1}", "12.5", "1,5", "far", "", "9".repeat(30)] {
    tab.type(field.label, entry)
    tab.press("enter")
    expect (entry, notices(tab)) == (entry, [rule])
    expect tab.stored(:unsent, "job") == before
    tab.click(css(".toast button"))
  }
}

test "a field takes both ends of the range that it gives" {
  set_time_limit(120s)
  field = each(Field.all)
  (tab, number) = (field.open(), each(field.least, field.most))
  tab.type(field.label, "{number}")
  tab.press("enter")
  expect notices(tab) == []
  match field {
    :box_count => expect tab.count(css(".pit")) == number
    :new_length => expect lengths(tab)[0] == number
    else => expect tab.value(field.label) == "{number}" and tab.is_enabled("Undo")
  }
}

test "a number can be written in her own way, but a decimal comma doesn't mark thousands" {
  (language, entry, length) =
    each(("en", " 12 ", 12), ("en", "1,250", 1250), ("de", "1,250", 45), ("ar-EG", "١٢", 12))
  tab = open_blank_tab()
  tab.set_language(language)
  tab.visit("/")
  tab.click("Describe the cable")
  tab.type("Length before box 2", entry)
  tab.press("enter")
  expect lengths(tab)[1] == length
}
