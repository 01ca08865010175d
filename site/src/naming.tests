// Typing a note's name in the menu that copies to it.
import random
import test_tabs { BrowserTab, css, role, wait }
import ./state/speakers { Speakers }
import ./visitor { NoSpeakers, objects, open_with }

with test_tabs, Speakers = NoSpeakers {}

const trio = "Bolt C4.1 C4.3 42 cm\nRubber F4.1 F4.3 30 cm\nPaper G3.1 G3.3 50 cm"
const bolt = "Bolt on C4.1 to C4.3 at 42 cm"

fn press_all(tab: BrowserTab, keys: Str) {
  for key in keys.words() {
    if key == "pause" { wait(2s) } else { tab.press(key) }
  }
}

test "a name copies to its own note, with a pause in it or a # that needs Option" {
  (keys, added) = each(
    ("F alt+# 4", "Bolt on F#4.1 to F#4.3 at 36 cm"),
    ("g pause 4", "Bolt on G4.1 to G4.3 at 35 cm"),
  )
  tab = open_with(trio)
  before = objects(tab)
  tab.focus(bolt)
  press_all(tab, "ctrl+c {keys} enter")
  expect objects(tab) == before + [added]
}

test "anything but another note's name changes nothing, and is explained" {
  name = each("G", "G5", "Bb3", "Eb4", "C4")
  tab = open_with(trio)
  before = objects(tab)
  tab.focus(bolt)
  tab.press("ctrl+c")
  for character in name.chars { tab.press("{character}") }
  tab.press("enter")
  expect objects(tab) == before and tab.is_disabled("Undo")
  expect tab.has_text(
    css(".toast"),
    if name == "C4" {
      "C4 is the note that you're copying. Choose another."
    } else {
      "There's no note “{name}”. They run from C3 to C5, with sharps such as F#4."
    },
  )
  expect tab.count(role(:menuitem)) == 0 and tab.is_focused(bolt)
}

// A copy's note would ring on through the pauses, and that's slow to simulate.
fn undo_quietly(tab: BrowserTab) {
  tab.click("Hush")
  tab.press("ctrl+z")
}

const names = "C3 C#3 D3 D#3 E3 F3 F#3 G3 G#3 A3 A#3 B3 C4 C#4 D4 D#4 E4 F4 F#4 G4 G#4 A4 A#4 B4 C5"

// The keys for a name, in either case and at any speed. Option and AltGr may give the #.
fn keys_for(name: Str, edit dice: random.Rng) -> Text {
  var keys = ""
  for character in (if dice.below(2) == 0 { name.lower_ascii() } else { "{name}" }).chars {
    modifiers = if character == '#' {
      ["", "shift+", "alt+", "ctrl+alt+"][dice.below(4)]
    } else {
      ""
    }

    keys.add(" {modifiers}{character}{if dice.below(3) == 0 { " pause" } else { "" }}")
  }

  keys
}

test "however the menu was opened, Enter copies to just the note that was spelled, or to none" {
  set_time_limit(120s)
  group = each(0..5)
  var dice = random.new(group)
  tab = open_with("Bolt C4.1 C4.3 42 cm\nLength: 1")
  for name in names.words().list()[5 * group..5 * group + 5] {
    slips = [name[..name.size - 1], name[1..], "{name}4", "{name[..1]}{name}", "{name[..1]}b4"]
    for typed in [name, slips[dice.below(slips.size)]] {
      tab.focus(bolt)
      if dice.below(2) == 0 { tab.click("Copy C4 to") } else { tab.press("ctrl+c") }
      press_all(tab, "{keys_for(typed, edit dice)} enter")
      if typed == name and name != "C4" {
        expect objects(tab).size == 2 and objects(tab)[1].starts_with("Bolt on {name}.1 to ")
        undo_quietly(tab)
      }

      expect objects(tab) == [bolt] and tab.is_disabled("Undo")
    }
  }
}

test "the arrows and the pointer still choose, and no other key makes a name of a guess" {
  set_time_limit(120s)
  tab = open_with("Bolt C4.1 C4.3 42 cm\nLength: 1")
  for (keys, chosen) in [
    ("down space", "C#3"),
    ("g down enter", "G#3"),
    ("x up up enter", "B4"),
    ("g down e 4 enter", "E4"),
    ("g 5 backspace 4 enter", "G4"),
    ("g shift+down enter", "G#3"),
    ("g ctrl+down enter", ""),
    ("g alt+down enter", ""),
    ("g escape ctrl+c e 4 enter", "E4"),
    ("g backspace enter", ""),
    ("g right enter", ""),
    ("g pause space enter", ""),
    ("g ctrl+enter", ""),
  ] {
    tab.focus(bolt)
    press_all(tab, "ctrl+c {keys}")
    expect objects(tab)[1..].map(name => "{name.cut('.').0}")
      == if chosen == "" { [] } else { ["Bolt on {chosen}"] }
    if chosen != "" { undo_quietly(tab) }
  }

  press_all(tab, "ctrl+c B b 3")
  expect tab.texts(css(".typed")) == ["Typed Bb3"]
  tab.click(role(:menuitem, "A#3"))
  expect objects(tab)[1] == "Bolt on A#3.1 to A#3.3 at 46 cm"
}

test "a slow finger's letter counts once, and a pointer that strays doesn't change the name" {
  tab = open_with("Bolt C4.1 C4.3 42 cm")
  tab.press_in(bolt, "ctrl+c")
  tab.key_down("g")
  tab.key_repeat("g")
  tab.key_up("g")
  tab.hover(role(:menuitem, "E3"))
  tab.press("4")
  tab.hover(role(:menuitem, "F3"))
  tab.press("enter")
  expect objects(tab) == [bolt, "Bolt on G4.1 to G4.3 at 35 cm"]
}
