// Undo and Redo from inside the chart's fields, where the browser has an undo of its own.
import random
import test_tabs { BrowserTab, css }
import ./state/speakers { Speakers }
import ./visitor { NoSpeakers, open_in_chromium, open_with, saved_steps, set_length }

with test_tabs, Speakers = NoSpeakers {}

const long_roll = "Length: 48\nStep 1: C4\nStep 20: E4\nStep 48: G4"
const long_steps: List<Text> = ["Step 1: C4", "Step 20: E4", "Step 48: G4"]

// What the field says, and how many steps the roll has.
fn lengths(tab: BrowserTab) -> (Text, Int) { (tab.value("Length"), tab.count(css(".hole")) / 25) }

test "Ctrl+Z straight after a wrong length brings back its holes" {
  set_time_limit(120s)
  modifier = each("ctrl", "meta")
  tab = open_in_chromium(long_roll)
  set_length(tab, "4")
  tab.press("{modifier}+z")
  expect lengths(tab) == ("48", 48) and saved_steps(tab) == long_steps
  tab.click("Hush")
  expect lengths(tab) == ("48", 48) and saved_steps(tab) == long_steps
  tab.press_in("Length", "{modifier}+shift+z")
  expect lengths(tab) == ("4", 4) and saved_steps(tab) == ["Step 1: C4"]
}

test "one Ctrl+Z too many in the title doesn't cut the roll" {
  set_time_limit(120s)
  tab = open_in_chromium("Title: Untitled")
  set_length(tab, "64")
  for hole in ["C4 at step 1", "C4 at step 21", "G4 at step 41"] { tab.click(hole) }
  tab.type("Title", "Gongs")
  for _ in 0..2 { tab.press("ctrl+z") }
  expect lengths(tab) == ("64", 64)
  tab.click("Save")
  expect lengths(tab) == ("64", 64) and tab.value("Title") == "Untitled"
  expect tab.downloads()[0].text().ends_with("Length: 64\nStep 1: C4\nStep 21: C4\n")
  tab.click("Redo")
  expect saved_steps(tab) == ["Step 1: C4", "Step 21: C4", "Step 41: G4"]
}

test "Ctrl+Z drops a half-typed length before it undoes one, which can then be entered again" {
  set_time_limit(120s)
  tab = open_in_chromium("Length: 20")
  set_length(tab, "48")
  tab.type("Length", "4")
  for length in [48, 20] {
    tab.press("ctrl+z")
    expect lengths(tab) == ("{length}", length)
  }

  tab.type("Length", "48")
  tab.press(each("enter", "tab"))
  expect lengths(tab) == ("48", 48)
}

test "Ctrl+Z in the title takes back its typing first, even if that changed nothing" {
  tab = open_with("Title: Mine")
  tab.click("C4 at step 1")
  tab.focus("Title")
  for key in ["end", "space", "ctrl+z"] { tab.press(key) }
  expect tab.value("Title") == "Mine" and saved_steps(tab) == ["Step 1: C4"]
  for title in ["Dawn", "Dusk"] {
    tab.type("Title", title)
    tab.press("ctrl+z")
    expect tab.value("Title") == "Mine" and saved_steps(tab) == ["Step 1: C4"]
  }

  tab.press(each("ctrl+shift+z", "ctrl+y"))
  expect tab.value("Title") == "Dusk"
}

test "each arrow in the Length field enters its length at once, as one change for Undo" {
  set_time_limit(120s)
  tab = open_in_chromium("Length: 4\nStep 4: C4")
  tab.focus("Length")
  for (key, length) in [("down", 3), ("up", 4), ("ctrl+z", 3)] {
    tab.press(key)
    expect lengths(tab) == ("{length}", length) and saved_steps(tab) == []
  }

  tab.press("ctrl+z")
  expect lengths(tab) == ("4", 4) and saved_steps(tab) == ["Step 4: C4"]
}

test "a title that's deleted stays empty until it's left, and one Undo brings it back" {
  set_time_limit(120s)
  tab = open_in_chromium("Title: Gongs")
  tab.press_in("Title", "end")
  for _ in 0..5 { tab.press("backspace") }
  expect tab.value("Title") == ""
  tab.click("Save")
  expect tab.value("Title") == "Untitled" and tab.downloads()[0].name == "Untitled.txt"
  tab.click("Undo")
  expect tab.value("Title") == "Gongs" and tab.is_disabled("Undo")
}

// What a person would say is on the chart. Each of its holes is a C4.
data Sheet { title: Text, length: Int, steps: List<Int> }

// Undo's plain model is a list of every chart so far, and a place in it.
type Model { sheets: List<Sheet>, at: Int = 0 }

fn Model.now(self) -> Sheet { @sheets[@at] }

fn Model.change_to(edit self, sheet: Sheet) {
  if sheet == @now() { return }
  @sheets.truncate(@at + 1)
  @sheets.push(sheet)
  @at += 1
}

test "the length changes only when it's entered, undone or redone, and the field always shows it" {
  set_time_limit(120s)
  var dice = random.new(each(0..4))
  tab = open_in_chromium("Title: Mine\nLength: 20\nStep 20: C4")
  var model = Model { sheets: [Sheet { title: "Mine", length: 20, steps: [20] }] }
  for turn in 0..30 {
    now = model.now()
    length = 1 + dice.below(24)
    place = ["Length", "Title", "Hush"][dice.below(3)]
    match dice.below(12) {
      0 | 1 => {
        set_length(tab, "{length}")
        model.change_to(Sheet { ..now, length, steps: now.steps.filter(step => step <= length) })
      }
      2 if not now.steps.has(now.length) => {
        tab.press_in("C4 at step {now.length}", "enter")
        model.change_to(Sheet { ..now, steps: now.steps + [now.length] })
      }
      2 | 3 => {
        tab.focus("Hush")
        tab.type("Title", "No. {turn}")
        model.change_to(Sheet { ..now, title: "No. {turn}" })
      }
      4..=6 => {
        tab.press_in(place, "ctrl+z")
        model.at = max(model.at - 1, 0)
      }
      7 => {
        tab.press_in(place, "ctrl+shift+z")
        model.at = min(model.at + 1, model.sheets.size - 1)
      }
      8 => {
        tab.type("Length", ["{now.length + 1}", "", "300"][dice.below(3)])
        tab.press("ctrl+z")
      }
      9 => { set_length(tab, ["0", "", "300", "2.5"][dice.below(4)]) }

      // The page hears no keys in a dialog, so these go to the browser's own undo and redo.
      else => {
        tab.press_in(["How to play", "Load"][dice.below(2)], "enter")
        for key in ["ctrl+z", "ctrl+z", "ctrl+shift+z", "escape", "ctrl+y"] { tab.press(key) }
      }
    }

    wanted = model.now()
    expect lengths(tab) == ("{wanted.length}", wanted.length)
    expect saved_steps(tab) == wanted.steps.map(step => "Step {step}: C4")
    expect tab.value("Title") == wanted.title
  }
}
