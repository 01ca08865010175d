// The soft pedal under several fingers.
import random
import test_tabs { BrowserTab, wait }
import ./state/speakers { Speakers }
import ./visitor { NoSpeakers, open_with, saved_steps }

with test_tabs, Speakers = NoSpeakers {}

fn is_latched(tab: BrowserTab) -> Bool { tab.attribute("Soft pedal", "aria-pressed") == "true" }

// This is below the black keys, and on the pedal's brass.
fn touch(tab: BrowserTab, target: Str, finger: Int) {
  tab.finger_down(target, 20.0, if target == "Soft pedal" { 40.0 } else { 90.0 }, finger: finger)
}

test "the pedal latches while a finger is on a key, and for a key that's played while it's held" {
  set_time_limit(120s)
  tab = open_with("Title: Bare")
  touch(tab, "Play C4", 1)
  touch(tab, "Soft pedal", 2)
  for finger in [2, 1] { tab.finger_up(finger: finger) }
  expect is_latched(tab)
  tab.tap("Soft pedal")
  expect not is_latched(tab)

  tab.click("Record")
  wait(2s)
  touch(tab, "Soft pedal", 1)
  touch(tab, "Play C4", 2)
  for finger in [2, 1] { tab.finger_up(finger: finger) }
  expect saved_steps(tab) == ["Step 1: C4/70/soft"] and is_latched(tab)
}

test "each touch, click, Enter and Space works the pedal just once, whatever other fingers do" {
  set_time_limit(120s)
  var dice = random.new(each(0..3))
  tab = open_with("Length: 1")
  tab.set_frame_rate(10)
  var latched = false, is_down = [false; 3]
  for _ in 0..40 {
    finger = dice.below(3)
    works_pedal = dice.below(2) == 0
    if is_down[finger] {
      tab.finger_up(finger: finger + 1)
      is_down[finger] = false
    } else if not is_down.has(true) and dice.below(3) > 0 {
      match dice.below(4) {
        0 => tab.tap("Soft pedal")
        1 => tab.click("Soft pedal")
        2 => tab.press_in("Soft pedal", "enter")
        else => tab.press_in("Soft pedal", "space")
      }

      latched = not latched
    } else {
      touch(tab, if works_pedal { "Soft pedal" } else { "Play C4" }, finger + 1)
      is_down[finger] = true
      if works_pedal { latched = not latched }
    }

    expect is_latched(tab) == latched
  }
}

test "a finger that shifts on the pedal doesn't scroll the keys away from the others" {
  tab = open_with("Title: Bare")
  before = tab.bounding_box("Play C4")
  touch(tab, "Soft pedal", 1)
  tab.finger_move("Soft pedal", 20.0, -40.0)
  tab.finger_up()
  expect is_latched(tab) and tab.bounding_box("Play C4") == before
}
