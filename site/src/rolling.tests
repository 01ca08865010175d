import test_tabs { css, wait }
import ./state/speakers { Speakers }
import ./visitor { NoSpeakers, moving_strings, open_with }

with test_tabs, Speakers = NoSpeakers {}

const holes = css(".hole[aria-pressed=true]")

test "the roll plays its holes in turn, at its tempo, until it's stopped" {
  tab = open_with("Step 1: C3\nStep 3: C4")
  tab.type("Tempo", "60")
  tab.click("Play the roll")
  expect moving_strings(tab) == [0, 1, 2] and tab.texts(css(".playing")) == ["1"]
  wait(1s)
  expect tab.texts(css(".playing")) == ["3"] and moving_strings(tab) == [0, 1, 2, 36, 37, 38]
  tab.click(each("Stop the roll", "Hush"))
  expect tab.count(css(".playing")) == 0 and tab.is_visible("Play the roll")
}

test "holes are punched and filled by a click or by the keys, and are kept" {
  tab = open_with("Step 1: C3")
  tab.click("C3 at step 1")
  for key in ["right", "right", "up", "enter"] { tab.press(key) }
  expect moving_strings(tab) == [6, 7, 8]
  tab.reload()
  expect tab.name_of(holes) == "D3 at step 16"
}

test "blanking the roll can be undone" {
  tab = open_with("Step 1: C3 G3")
  tab.click("Blank roll")
  expect tab.count(holes) == 0 and tab.is_disabled("Blank roll")
  tab.click("Undo")
  expect tab.count(holes) == 2
}
