import test_tabs { becomes_true, css, open_tab }

with test_tabs

test "the piano opens with 75 strings, and an example already in it" {
  tab = open_tab("/")
  expect tab.count(css(".string")) == 75
  expect tab.count(css(".layers .bolt")) == 6
  expect tab.count(css(".layers .rubber")) == 6
  expect tab.count(css(".layers .paper")) == 2
}

test "in a real browser, a key reaches the audio thread" {
  tab = open_tab("/")
  tab.press("q")
  expect becomes_true(2s, () => tab.name_of(css(".key.down")) == "Play C4")
  expect tab.count(css(".alert")) == 0
}
