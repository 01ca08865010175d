// The soft pedal under several fingers.
import test_tabs { BrowserTab, wait }
import ./state/speakers { Speakers }
import ./visitor { NoSpeakers, open_with, saved_steps }

with test_tabs, Speakers = NoSpeakers {}

fn is_latched(tab: BrowserTab) -> Bool { tab.attribute("Soft pedal", "aria-pressed") == "true" }

// This is below the black keys, and on the pedal's brass.
fn touch(tab: BrowserTab, target: Str, finger: Int) {
  tab.finger_down(target, 20.0, if target == "Soft pedal" { 40.0 } else { 90.0 }, finger: finger)
}

test "the pedal latches while a finger is on a key, and for a key that's played while it's held" {
  set_time_limit(120s)
  tab = open_with("Title: Bare")
  touch(tab, "Play C4", 1)
  touch(tab, "Soft pedal", 2)
  for finger in [2, 1] { tab.finger_up(finger: finger) }
  expect is_latched(tab)
  tab.tap("Soft pedal")
  expect not is_latched(tab)

  tab.click("Record")
  wait(2s)
  touch(tab, "Soft pedal", 1)
  touch(tab, "Play C4", 2)
  for finger in [2, 1] { tab.finger_up(finger: finger) }
  expect saved_steps(tab) == ["Step 1: C4/70/soft"] and is_latched(tab)
}
