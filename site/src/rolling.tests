import test_tabs { becomes_true, css, open_tab, wait }
import ./state/speakers { Speakers }
import ./visitor {
  NoSpeakers, choose_example, holes, moving_strings, open_with, saved_steps, set_length,
}

with test_tabs, Speakers = NoSpeakers {}

test "the roll plays its holes in turn, at its tempo, until it's stopped" {
  tab = open_with("Step 1: C3\nStep 3: C4")
  tab.type("Tempo", "60")
  tab.click("Play the roll")
  expect moving_strings(tab) == [0, 1, 2] and tab.texts(css(".playing")) == ["1"]
  wait(1s)
  expect tab.texts(css(".playing")) == ["3"] and moving_strings(tab) == [0, 1, 2, 36, 37, 38]
  tab.click(each("Stop the roll", "Hush"))
  expect tab.count(css(".playing")) == 0 and tab.is_visible("Play the roll")
}

test "holes are punched and filled by a click or by the keys, and are kept" {
  tab = open_with("Step 1: C3")
  tab.click("C3 at step 1")
  for key in ["right", "right", "up", "enter"] { tab.press(key) }
  expect moving_strings(tab) == [6, 7, 8]
  tab.reload()
  expect tab.name_of(holes) == "D3 at step 16"
}

test "blanking the roll can be undone" {
  tab = open_with("Step 1: C3 G3")
  tab.click("Blank roll")
  expect tab.count(holes) == 0 and tab.is_disabled("Blank roll")
  tab.click("Undo")
  expect tab.count(holes) == 2
}

test "shortening the roll removes its later holes, as one change for Undo" {
  tab = open_with("Length: 32\nStep 16: C4\nStep 17: D4")
  set_length(tab, "16")
  expect tab.count(css(".hole")) == 16 * 25 and tab.name_of(holes) == "C4 at step 16"
  tab.click("Undo")
  expect tab.value("Length") == "32" and tab.count(holes) == 2 and tab.is_disabled("Undo")

  tab.click("Redo")
  set_length(tab, "20")
  tab.reload()
  expect tab.count(css(".hole")) == 20 * 25 and tab.name_of(holes) == "C4 at step 16"
}

test "a length that isn't from 1 to 256 changes nothing" {
  tab = open_with("Step 16: C4")
  set_length(tab, each("0", "257", "", "2.5", "-1"))
  expect tab.value("Length") == "16" and tab.is_visible("The length should be from 1 to 256 steps.")
  tab.focus("Hush")
  expect tab.count(css(".hole")) == 16 * 25 and tab.count(holes) == 1 and tab.is_disabled("Undo")
  expect tab.value("Length") == "16"
}

test "Tab still reaches the roll once the focused hole's step has gone" {
  tab = open_with("Step 1: C3")
  tab.focus("D3 at step 9")
  set_length(tab, "3")
  expect tab.name_of(css(".hole[tabindex='0']")) == "D3 at step 3"
  tab.press_in("D3 at step 3", "down")
  expect tab.is_focused("D3 at step 1")
}

test "a long roll follows the playing step in its own frame, and the page stays still" {
  set_time_limit(120s)
  tab = open_with("Length: 40\nTempo: 120")
  tab.set_frame_rate(20)
  tab.click("Play the roll")
  frame = tab.bounding_box(css(".spool"))
  wait(125ms)
  for turn in 0..43 {
    (step, names) = (tab.bounding_box(css(".playing")), tab.bounding_box(css(".names")))
    expect tab.texts(css(".playing")) == ["{turn % 40 + 1}"]
    expect names.y + names.height <= step.y + 1.0 and step.y + step.height < frame.y + frame.height
    expect tab.bounding_box(css(".spool")) == frame and names.overlaps(frame)
    wait(250ms)
  }
}

test "a marked hole keeps its own pedal, and a plain one follows the pedal" {
  (is_down, hole, moved) = each<(Bool, Text, List<Int>)>(
    (false, "C4/70/soft", [36, 37]),
    (true, "C4/70/full", [36, 37, 38]),
    (true, "C4", [36, 37]),
  )
  tab = open_with("Rubber C4.1 C4.2 39 cm\nBolt C4.3 C4.3 42 cm\nStep 1: {hole}")
  if is_down { tab.click("Soft pedal") }
  tab.click("Play the roll")
  expect moving_strings(tab) == moved
}

test "a marked hole's own touch decides whether it reaches the paper" {
  (touch, slider, buzzes) = each((25, 100, false), (100, 10, true))
  tab = open_with("Paper C4.1 C4.3 39 cm\nStep 1: C4/{touch}/full")
  tab.type("Touch", "{slider}")
  tab.click("Play the roll")
  expect becomes_true(1s, () => tab.count(css(".buzzing")) == 1) == buzzes
  expect moving_strings(tab) == [36, 37, 38]
}

test "the roll shows each marked hole's touch and pedal" {
  tab = open_with("Step 3: C4/85/soft E4/40/full G4")
  expect tab.name_of(css(".hole.soft[data-touch='85']")) == "C4 at step 3"
  expect tab.name_of(css(".hole[data-touch='40']:not(.soft)")) == "E4 at step 3"
  expect tab.count(holes) == 3 and tab.count(css("[data-touch]")) == 2
  expect ["C4", "E4", "G4"].map(note => tab.attribute("{note} at step 3", "aria-description"))
    == [some("Touch 85, soft"), some("Touch 40, full"), none]
}

test "a hole is marked, changed, unmarked and filled, by pointer or by keyboard" {
  tab = open_with("Step 3: C4 G4/20/full")
  is_by_key = each(false, true)
  for (kind, touch, left) in [
    ("Soft", "85", " C4/85/soft"),
    ("Soft", "10", " C4/10/soft"),
    ("Full", "10", " C4/10/full"),
    ("Plain", "", " C4"),
    ("Plain", "", ""),
    ("Full", "100", " C4/100/full"),
    ("Full", "100", ""),
  ] {
    if is_by_key { tab.press_in(kind, "enter") } else { tab.click(kind) }
    if touch != "" { tab.type("Touch to mark", touch) }
    if is_by_key { tab.press_in("C4 at step 3", "enter") } else { tab.click("C4 at step 3") }
    expect saved_steps(tab) == ["Step 3:{left} G4/20/full"]
  }
}

test "a hole that has just been marked is heard with its mark" {
  tab = open_with("Title: Bare")
  tab.click("Soft")
  tab.click("C4 at step 1")
  expect moving_strings(tab) == [36, 37]
}

test "a roll that's playing hears of each hole that's punched or undone" {
  tab = open_with("Length: 2")
  tab.click("Play the roll")
  tab.click("C3 at step 2")
  wait(300ms)
  expect tab.name_of(css(".key.down")) == "Play C3"
  tab.click("Undo")
  tab.click("C4 at step 2")
  wait(500ms)
  expect tab.name_of(css(".key.down")) == "Play C4"
}

test "the long example uses both instruments, and a range of touch" {
  tab = open_tab("/")
  choose_example(tab, "Knock and answer")
  expect tab.value("Length") == "48"
  expect tab.attribute("C3 at step 1", "aria-description") == "Touch 90, soft"
  expect tab.attribute("E3 at step 17", "aria-description") == "Touch 15, full"
  expect tab.attribute("E3 at step 25", "aria-description") == "Touch 100, full"
  expect tab.attribute("Play C3", "aria-description") == "Bolt and Rubber"
  tab.click("Soft pedal")
  expect tab.attribute("Play C3", "aria-description") == "Rubber"
}
