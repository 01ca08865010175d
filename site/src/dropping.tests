import test_tabs { BrowserTab, css, open_tab }
import ./state/speakers { Speakers }
import ./visitor { NoSpeakers, carry, moving_strings, objects, open_with, picture, point_at }

with test_tabs, Speakers = NoSpeakers {}

// The page opens with 14 objects.
fn added(tab: BrowserTab) -> List<Text> { objects(tab)[14..] }

test "an object dragged from the tray lands where its preview says, and is heard" {
  tab = open_tab("/")
  carry(tab, "Paper", 19, 70)
  expect tab.texts(css(".landing text")) == ["F#3.1 to F#3.3, 70 cm"]
  tab.pointer_up()
  expect added(tab) == ["Paper on F#3.1 to F#3.3 at 70 cm"]
  expect tab.count(css("#contents [transform='translate(372 239)'] > .paper")) == 1
  expect moving_strings(tab) == [18, 19, 20]
}

test "a click on the strings drops the tray's choice, at its chosen width" {
  tab = open_tab("/")
  tab.click("Rubber")
  tab.type("Strings across", "5")
  point_at(tab, 19, 30)
  tab.pointer_down()
  tab.pointer_up()
  expect added(tab) == ["Rubber on F3.3 to G3.1 at 30 cm"]
}

test "a drop on another object is refused, and says what's in the way" {
  tab = open_tab("/")
  carry(tab, "Rubber", 37, 47)
  expect tab.texts(css(".landing text")) == ["No room here"]
  tab.pointer_up()
  expect added(tab).is_empty()
  expect tab.is_visible("That would overlap the bolt on C4.1 to C4.3 at 42 cm.")
}

test "a drop outside the piano adds nothing" {
  tab = open_tab("/")
  carry(tab, "Bolt", 37, 120)
  tab.pointer_up()
  expect added(tab).is_empty()
}

test "a finger can drag one in too, unless it's interrupted" {
  tab = open_tab("/")
  for is_interrupted in [true, false] {
    tab.finger_down("Bolt", 20.0, 20.0)
    tab.finger_move(picture, 372.0, if is_interrupted { 400.0 } else { 239.0 })
    if is_interrupted { tab.cancel_touch() } else { tab.finger_up() }
  }

  expect added(tab) == ["Bolt on F#3.1 to F#3.3 at 70 cm"]
}

test "Add finds room on the note that was last played" {
  tab = open_tab("/")
  tab.click("Play C3")
  tab.click("Add to C3")
  tab.click("Add to C3")
  expect added(tab) == ["Bolt on C3.1 to C3.3 at 48 cm", "Bolt on C3.1 to C3.3 at 54 cm"]
}

test "Add is refused when the note has no room, and leaves nothing to undo" {
  tab = open_with([20, 30, 40, 50].map(distance => "Bolt C5.3 C5.3 {distance} cm").join("\n"))
  before = objects(tab)
  tab.click("Play C5")
  tab.click("Add to C5")
  expect tab.is_visible("That would overlap the bolt on C5.3 at 20 cm.")
  expect objects(tab) == before and before.size == 4 and tab.is_disabled("Undo")
}
