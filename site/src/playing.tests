import test_tabs { css, open_tab, role, wait }
import ./state/speakers { Speakers }
import ./visitor { NoSpeakers, moving_strings }

with test_tabs, Speakers = NoSpeakers {}

test "a key goes down, moves its three strings and comes back up" {
  tab = open_tab("/")
  tab.click("Play F#3")
  expect tab.name_of(css(".key.down")) == "Play F#3"
  expect moving_strings(tab) == [18, 19, 20]
  wait(200ms)
  expect tab.count(css(".key.down")) == 0
}

test "a bolt across two notes moves the strings of both" {
  tab = open_tab("/")
  tab.press("z")
  expect moving_strings(tab) == [0, 1, 2, 3, 4, 5]
}

test "Enter plays the focused key, and the browser's shortcuts play nothing" {
  tab = open_tab("/")
  tab.press("ctrl+b")
  tab.press_in("Play C#4", "enter")
  expect moving_strings(tab) == [39, 40, 41]
}

test "holding a letter strikes its note only once" {
  tab = open_tab("/")
  tab.key_down("g")
  wait(300ms)
  tab.key_repeat("g")
  expect tab.count(css(".key.down")) == 0
  expect moving_strings(tab) == [18, 19, 20]
}

test "the page says so if it can't make sound" {
  tab = open_tab("/")
  tab.press("z")
  expect tab.has_text(role(:alert), "won't play the piano's sound")
}
