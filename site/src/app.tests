import test_tabs { css, open_tab }

with test_tabs

test "the street shows each span's length and chance" {
  tab = open_tab("/")
  expect tab.texts(css(".length")).join(",")
    == "10 m,45 m,60 m,55 m,50 m,15 m,25 m,60 m,45 m,50 m,40 m,55 m,10 m"

  // The weights add up to 1,470. The span that was dug up has 60 + 300 of that.
  expect tab.texts(css(".chance")).join(" ") == "1% 3% 14% 4% 3% 1% 2% 24% 3% 10% 30% 4% 1%"
}
