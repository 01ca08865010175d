// Undo and Redo from inside the chart's fields, where the browser has an undo of its own.
import test_tabs { BrowserTab, css }
import ./state/speakers { Speakers }
import ./visitor { NoSpeakers, open_with, saved_steps }

with test_tabs, Speakers = NoSpeakers {}

const long_roll = "Length: 48\nStep 1: C4\nStep 20: E4\nStep 48: G4"
const long_steps: List<Text> = ["Step 1: C4", "Step 20: E4", "Step 48: G4"]

// What the field says, and how many steps the roll has.
fn lengths(tab: BrowserTab) -> (Text, Int) { (tab.value("Length"), tab.count(css(".hole")) / 25) }

test "Ctrl+Z straight after a wrong length brings back its holes" {
  set_time_limit(120s)
  modifier = each("ctrl", "meta")
  tab = open_with(long_roll)
  tab.type("Length", "4")
  tab.press("enter")
  tab.press("{modifier}+z")
  expect lengths(tab) == ("48", 48) and saved_steps(tab) == long_steps
  tab.click("Hush")
  expect lengths(tab) == ("48", 48) and saved_steps(tab) == long_steps
  tab.press_in("Length", "{modifier}+shift+z")
  expect lengths(tab) == ("4", 4) and saved_steps(tab) == ["Step 1: C4"]
}

test "one Ctrl+Z too many in the title doesn't cut the roll" {
  set_time_limit(120s)
  tab = open_with("Title: Untitled")
  tab.type("Length", "64")
  tab.press("enter")
  for hole in ["C4 at step 1", "C4 at step 21", "G4 at step 41"] { tab.click(hole) }
  tab.type("Title", "Gongs")
  for _ in 0..2 { tab.press("ctrl+z") }
  expect lengths(tab) == ("64", 64)
  tab.click("Save")
  expect lengths(tab) == ("64", 64) and tab.value("Title") == "Untitled"
  expect tab.downloads()[0].text().ends_with("Length: 64\nStep 1: C4\nStep 21: C4\n")
  tab.click("Redo")
  expect saved_steps(tab) == ["Step 1: C4", "Step 21: C4", "Step 41: G4"]
}
