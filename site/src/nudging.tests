import random
import test_tabs { css, open_tab }
import ./rules/things { Kind }
import ./state/commands
import ./state/speakers { Speakers }
import ./visitor { NoSpeakers, objects, open_with }

with test_tabs, Speakers = NoSpeakers {}

test "an object can be added, moved, resized and removed with no pointer" {
  tab = open_tab("/")
  tab.press("g")
  tab.press_in("Rubber", "enter")
  tab.press_in("Add to F#3", "enter")
  for key in ["left", "left", "right", "down", "down", "up", "=", "=", "-"] { tab.press(key) }
  expect objects(tab)[14] == "Rubber on F3.3 to F#3.3 at 42 cm"
  tab.press("delete")
  expect objects(tab).size == 14
  tab.press("ctrl+z")
  expect objects(tab).size == 15
}

test "a nudge into another object is refused" {
  tab = open_tab("/")
  tab.click("Add to C4")
  for _ in 0..9 { tab.click("Move toward the bridge") }
  expect tab.texts(css(".inspector strong")) == ["Bolt on C4.1 to C4.3 at 36 cm"]
  expect tab.is_visible("That would overlap the bolt on C4.1 to C4.3 at 42 cm.")
  expect tab.count(css(".toast")) == 1
}

test "an object that slid to fit a shorter string stays there when it's narrowed, until Undo" {
  bolt = "Bolt on G3.1 to G3.3 at 96 cm"
  tab = open_with("Bolt G3.1 G3.3 96 cm")
  tab.press_in(bolt, "=")
  expect objects(tab) == ["Bolt on G3.1 to G#3.1 at 90 cm"]
  tab.press("-")
  expect objects(tab) == ["Bolt on G3.1 to G3.3 at 90 cm"]
  for _ in 0..2 { tab.press("ctrl+z") }
  expect objects(tab) == [bolt] and tab.is_focused(bolt)
}

test "the inspector says how far an object's effect reaches" {
  tab = open_tab("/")
  tab.press_in("Rubber on E3.1 to E3.3 at 98 cm", "enter")
  expect tab.is_visible("Links 6 strings, from E3.1 to F3.3")
  tab.press_in("Bolt on C4.1 to C4.3 at 42 cm", "-")
  expect tab.is_visible("Changes only C4")
  for key in ["-", "right", "right"] { tab.press(key) }
  expect tab.is_visible("Changes only C4, and the soft pedal hides it")
  tab.click("Take it out")
  expect objects(tab).size == 13 and tab.is_visible("Click the keys, or type their letters.")
}

test "the help lists the keys" {
  tab = open_tab("/")
  tab.click("How to play")
  expect tab.has_text(css("dialog"), "Cover more strings")
  expect tab.has_text(css("dialog"), "French keyboard, ) narrows an object and = widens it.")
  expect tab.has_text(css("dialog"), "Hungarian one, ü narrows and ó widens.")
  tab.click("Close")
  expect tab.count(css("dialog")) == 0
}

const trio = "Bolt C3.1 C3.3 40 cm\nPaper C4.1 C4.3 40 cm\nRubber C5.1 C5.3 40 cm"

test "holding Delete takes out just the one object" {
  tab = open_with(trio)
  tab.focus("Bolt on C3.1 to C3.3 at 40 cm")
  tab.key_down("delete")
  for _ in 0..2 { tab.key_repeat("delete") }
  expect objects(tab) == ["Paper on C4.1 to C4.3 at 40 cm", "Rubber on C5.1 to C5.3 at 40 cm"]
}

test "a held arrow key goes on moving its object" {
  tab = open_with(trio)
  tab.focus("Bolt on C3.1 to C3.3 at 40 cm")
  tab.key_down("up")
  for _ in 0..2 { tab.key_repeat("up") }
  expect objects(tab)[0] == "Bolt on C3.1 to C3.3 at 43 cm"
}

type Move = pick(Kind) | nudge | delete | undo | redo | delete_in_another_tab(Kind)

fn drawn_moves(seed: Int) -> List<Move> {
  var dice = random.new(seed)
  List.filled_by(30, _ => {
    kind = Kind.all[dice.below(3)]
    match dice.below(12) {
      0 | 1 => :pick(kind)
      2..=4 => :nudge
      5 => :delete
      6..=8 => :undo
      9 | 10 => :redo
      else => :delete_in_another_tab(kind)
    }
  })
}

test "the keys stay with the object that was picked, and never pass to another" {
  set_time_limit(120s)
  (tab, other) = (open_with(trio), open_tab("/"))
  var picked = Kind.paper
  for move in [Move.pick(picked)] + drawn_moves(each(0..8)) {
    match move {
      :pick(kind) if tab.count(only(kind)) == 1 => {
        tab.focus(only(kind))
        picked = kind
      }
      :delete_in_another_tab(kind) if tab.count(only(kind)) == 1 =>
        other.press_in(only(kind), "delete")
      :pick(_) | :delete_in_another_tab(_) => continue
      :nudge => tab.press("up")
      :delete => tab.press("delete")
      :undo => tab.press("ctrl+z")
      :redo => tab.press("ctrl+shift+z")
    }

    if tab.count(only(picked)) == 1 {
      expect tab.is_focused(only(picked))
      expect tab.texts(css(".inspector strong")) == [tab.name_of(only(picked))]
    } else {
      expect tab.count(css(".object:focus")) == 0
    }
  }
}

// The trio has one object of each kind.
fn only(kind: Kind) -> Text { css(".object[aria-label^='{kind.label}']") }

test "every key for an object does the same while Shift holds the pedal down" {
  tab = open_with(trio)
  for command in commands.for_object {
    // Shift is the pedal only by itself, and this one needs Ctrl.
    if command.id == :copy_note { continue }
    var results = List<List<Text>>()
    for is_soft in [false, true] {
      tab.store(:local, "piano-chart", trio)
      tab.focus(only(:paper))
      if is_soft { tab.key_down("shift") }
      tab.press(if is_soft { shifted(command.keys) } else { command.keys })
      if is_soft { tab.key_up("shift") }
      results.push(objects(tab))
    }

    expect results[0] == results[1] and not results[0].has("Paper on C4.1 to C4.3 at 40 cm")
  }
}

table shifted(key: Str) -> Str {
  "-"  => "_"
  "="  => "+"
  else => key
}
