import test_tabs { css, open_tab }

with test_tabs

test "the piano opens with 75 strings, and an example already in it" {
  tab = open_tab("/")
  expect tab.count(css(".string")) == 75
  expect tab.count(css(".layers .bolt")) == 6
  expect tab.count(css(".layers .rubber")) == 6
  expect tab.count(css(".layers .paper")) == 2
}
