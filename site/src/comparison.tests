// The expected times here come from a separate calculation, made with probabilities.
import test_tabs { css, open_tab }
import ./steps { advice, record }

with test_tabs

test "every suspect box is compared, best first, and any can be tested instead" {
  tab = open_tab("/")
  record(tab, "continuous", "open")
  tab.click("Why this box?")
  expect tab.texts(css("tbody button")) == [
    "Box 10 · Creek culvert",
    "Box 11 · Park gate",
    "Box 12 · School crossing",
    "Box 9 · Depot driveway",
  ]
  expect tab.texts(css("tr:has(.badge) button")) == ["Box 10 · Creek culvert"]
  expect tab.texts(css("tbody tr > :nth-child(2)")) == ["28%", "91%", "99%", "6%"]
  expect tab.texts(css("tbody tr > :nth-child(3)")) == ["2 min", "2 min", "3 min", "1 min"]
  expect tab.texts(css("tbody tr > :nth-child(4)")) == ["6 min", "6 min", "6 min", "31 min"]
  expect tab.texts(css("tbody strong")) == ["21.9 min", "23.8 min", "30.2 min", "43.6 min"]

  tab.click(css("tbody button", text: "Box 12 · School crossing"))
  record(tab, "continuous", "open")
  expect advice(tab) == "The break is between box 12 and the button"
}
