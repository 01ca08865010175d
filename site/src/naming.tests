// Typing a note's name in the menu that copies to it.
import test_tabs { BrowserTab, css, role, wait }
import ./state/speakers { Speakers }
import ./visitor { NoSpeakers, objects, open_with }

with test_tabs, Speakers = NoSpeakers {}

const trio = "Bolt C4.1 C4.3 42 cm\nRubber F4.1 F4.3 30 cm\nPaper G3.1 G3.3 50 cm"
const bolt = "Bolt on C4.1 to C4.3 at 42 cm"

fn press_all(tab: BrowserTab, keys: Str) {
  for key in keys.words() {
    if key == "pause" { wait(2s) } else { tab.press(key) }
  }
}

test "a name copies to its own note, with a pause in it or a # that needs Option" {
  (keys, added) = each(
    ("F alt+# 4", "Bolt on F#4.1 to F#4.3 at 36 cm"),
    ("g pause 4", "Bolt on G4.1 to G4.3 at 35 cm"),
  )
  tab = open_with(trio)
  before = objects(tab)
  tab.focus(bolt)
  press_all(tab, "ctrl+c {keys} enter")
  expect objects(tab) == before + [added]
}

test "anything but another note's name changes nothing, and is explained" {
  name = each("G", "G5", "Bb3", "Eb4", "C4")
  tab = open_with(trio)
  before = objects(tab)
  tab.focus(bolt)
  tab.press("ctrl+c")
  for letter in name.chars { tab.press("{letter}") }
  tab.press("enter")
  expect objects(tab) == before and tab.is_disabled("Undo")
  expect tab.has_text(
    css(".toast"),
    if name == "C4" {
      "C4 is the note that you're copying. Choose another."
    } else {
      "There's no note “{name}”. They run from C3 to C5, with sharps such as F#4."
    },
  )
  expect tab.count(role(:menuitem)) == 0 and tab.is_focused(bolt)
}
