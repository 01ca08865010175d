import test_tabs { BrowserTab, css, open_tab, role, wait }
import ./state/speakers { Speakers }
import ./visitor {
  NoSpeakers, is_recording, moving_strings, objects, open_with, saved_steps, stored_chart,
}

with test_tabs, Speakers = NoSpeakers {}

const copy_button = css(".inspector [aria-haspopup]")
const bolt = "Bolt on C4.1 to C4.3 at 42 cm"

fn copy_to(tab: BrowserTab, note: Str) {
  tab.click(copy_button)
  tab.click(role(:menuitem, note))
}

fn selection(tab: BrowserTab) -> List<Text> { tab.texts(css(".inspector strong")) }

test "a note is copied to one note after another, which sounds, and each copy is one Undo" {
  tab = open_with("Rubber C4.1 C4.2 32 cm\nBolt C4.3 C4.3 50 cm")
  before = objects(tab)
  tab.focus("Rubber on C4.1 to C4.2 at 32 cm")
  expect tab.name_of(copy_button) == "Copy C4 to"
  copy_to(tab, "G4")
  with_g4 = before + ["Rubber on G4.1 to G4.2 at 27 cm", "Bolt on G4.3 at 42 cm"]
  expect objects(tab) == with_g4 and moving_strings(tab) == [57, 58, 59]
  expect selection(tab) == ["Rubber on C4.1 to C4.2 at 32 cm"]

  copy_to(tab, "C3")
  expect objects(tab) == with_g4 + ["Rubber on C3.1 to C3.2 at 49 cm", "Bolt on C3.3 at 77 cm"]
  tab.click("Undo")
  expect objects(tab) == with_g4 and selection(tab) == ["Rubber on C4.1 to C4.2 at 32 cm"]
}

test "the new note's own objects go unasked, and one Undo brings back the very same chart" {
  rows =
    "Bolt C4.1 C4.3 39 cm\nPaper B3.3 C4.1 60 cm\nRubber E4.1 E4.2 20 cm\nPaper E4.3 F4.2 55 cm"
  tab = open_with("Title: Mine\n{rows}\nStep 3: C4 E4/40/soft")
  (before, chart_before) = (objects(tab), stored_chart(tab))
  tab.click("Bolt on C4.1 to C4.3 at 39 cm")
  copy_to(tab, "E4")
  after = objects(tab)
  expect after == [before[0], before[1], before[3], "Bolt on E4.1 to E4.3 at 35 cm"]
  expect saved_steps(tab) == ["Step 3: C4 E4/40/soft"] and tab.value("Title") == "Mine"

  tab.click("Undo")
  expect objects(tab) == before and stored_chart(tab) == chart_before and tab.is_disabled("Undo")
  tab.click("Redo")
  expect objects(tab) == after
}

test "a note is copied only from an object that lies wholly on it, and only to another" {
  tab = open_with("Bolt C4.1 C4.3 42 cm\nPaper B3.3 C4.1 60 cm")
  expect tab.count(copy_button) == 0
  tab.click("Paper on B3.3 to C4.1 at 60 cm")
  expect tab.is_disabled(copy_button)
  tab.click(bolt)
  tab.click(copy_button)
  expect tab.count(role(:menuitem)) == 25 and tab.texts(css("[role=menuitem]:disabled")) == ["C4"]
}

test "a copy ends a take, and its note isn't recorded" {
  set_time_limit(120s)
  tab = open_with("Tempo: 120\nBolt C4.1 C4.3 42 cm")
  tab.click(bolt)
  tab.click("Record")
  wait(2250ms)
  tab.press("q")
  copy_to(tab, "G4")
  expect not is_recording(tab) and tab.is_visible("Play the roll")
  expect moving_strings(tab).has(57)
  tab.reload()
  expect objects(tab) == [bolt, "Bolt on G4.1 to G4.3 at 35 cm"]
  expect saved_steps(tab) == ["Step 2: C4/70/full"]
}

test "like a drop, a copy is silent while the roll plays" {
  tab = open_with("Bolt C4.1 C4.3 42 cm")
  tab.click("Play the roll")
  tab.click(bolt)
  copy_to(tab, "G4")
  expect objects(tab).size == 2 and moving_strings(tab) == [] and tab.is_visible("Stop the roll")
}

test "a copy that doesn't fit is explained, and changes and sounds nothing" {
  tab = open_with("Bolt C4.1 C4.3 42 cm\nRubber G4.1 G4.1 20 cm\nPaper G4.3 G#4.1 40 cm")
  before = objects(tab)
  tab.focus(bolt)
  copy_to(tab, "G4")
  expect tab.is_visible("That would overlap the paper on G4.3 to G#4.1 at 40 cm.")
  expect objects(tab) == before and tab.is_disabled("Undo") and moving_strings(tab) == []
}

test "a copy that's refused, or that changes nothing, leaves a take going and nothing to undo" {
  set_time_limit(120s)
  tab = open_with("Bolt G4.1 G4.3 35 cm\nBolt C4.1 C4.3 42 cm\nPaper E4.3 F4.1 40 cm")
  tab.focus(bolt)
  tab.click("Record")
  copy_to(tab, each("E4", "G4"))
  expect is_recording(tab) and tab.is_disabled("Undo")
}

test "a copy goes by another tab's changes, even if this tab hadn't heard of them" {
  tab = open_with("Bolt C4.1 C4.3 42 cm")
  tab.focus(bolt)
  missed = "Bolt C4.1 C4.3 42 cm\nPaper C4.2 C4.2 60 cm\nStep 9: G4"
  tab.store(:local, "piano-chart", missed, is_heard: false)
  copy_to(tab, "G4")
  expect objects(tab)[2..] == ["Bolt on G4.1 to G4.3 at 35 cm", "Paper on G4.2 at 50 cm"]
  expect saved_steps(tab) == ["Step 9: G4"]

  tab.store(:local, "piano-chart", "Rubber E4.1 E4.1 20 cm", is_heard: false)
  copy_to(tab, "E4")
  expect tab.is_visible("That object is no longer in the piano.")
  expect stored_chart(tab) == "Rubber E4.1 E4.1 20 cm"
}

test "the menu goes when another tab takes its object out" {
  set_time_limit(120s)
  (one, two) = (open_with("Bolt C4.1 C4.3 42 cm\nPaper C3.1 C3.1 60 cm"), open_tab("/"))
  one.focus(bolt)
  one.click(copy_button)
  two.press_in(bolt, "delete")
  expect one.count(role(:menuitem)) == 0
  one.click("Paper on C3.1 at 60 cm")
  copy_to(one, "C5")
  expect objects(two) == ["Paper on C3.1 at 60 cm", "Paper on C5.1 at 30 cm"]
}

test "with no pointer, a note is copied to one after another, and the keys stay with its object" {
  tab = open_with("Rubber G4.1 G4.1 20 cm\nBolt C4.1 C4.3 42 cm\nPaper C5.1 C5.1 40 cm")
  tab.focus(bolt)
  for key in ["ctrl+c", "g", "4", "enter"] { tab.press(key) }
  expect moving_strings(tab) == [57, 58, 59] and tab.is_focused(bolt)
  for key in ["ctrl+c", "down", "enter"] { tab.press(key) }
  expect objects(tab)[2..] == ["Bolt on G4.1 to G4.3 at 35 cm", "Bolt on C#3.1 to C#3.3 at 65 cm"]
  for key in ["ctrl+z", "ctrl+z"] { tab.press(key) }
  expect objects(tab)[0] == "Rubber on G4.1 at 20 cm" and objects(tab).size == 3
  expect tab.is_focused(bolt) and selection(tab) == [bolt]
}

test "keys in the menu neither play, nor punch the roll, nor hush it" {
  set_time_limit(120s)
  tab = open_with("Bolt C4.1 C4.3 42 cm")
  tab.click("Record")
  wait(2250ms)
  tab.focus(bolt)
  for key in ["ctrl+c", "d", "3"] { tab.press(key) }
  expect tab.is_focused(role(:menuitem, "D3"))
  tab.press("escape")
  expect moving_strings(tab) == [] and saved_steps(tab) == [] and is_recording(tab)
  expect tab.count(role(:menuitem)) == 0 and selection(tab) == [bolt]
}

test "the key picks its object again after Escape, and explains one that reaches another note" {
  tab = open_with("Bolt C4.1 C4.3 42 cm\nPaper B3.3 C4.1 60 cm")
  tab.press_in("Paper on B3.3 to C4.1 at 60 cm", "ctrl+c")
  expect tab.count(role(:menuitem)) == 0
  expect tab.is_visible("To copy a note, pick an object that lies wholly on its strings.")
  tab.press_in(bolt, "escape")
  tab.press("ctrl+c")
  expect tab.count(role(:menuitem)) == 25 and selection(tab) == [bolt]
}

test "How to play explains copying" {
  tab = open_tab("/")
  tab.click("How to play")
  expect tab.has_text(css("dialog"), "choose another note from the Copy menu")
  expect tab.has_text(css("dialog"), "Copy its note to another")
}
