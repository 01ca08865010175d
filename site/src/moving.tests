import test_tabs { css, open_tab }
import ./state/speakers { Speakers }
import ./visitor { NoSpeakers, carry, moving_strings, objects, open_with, point_at }

with test_tabs, Speakers = NoSpeakers {}

// This is the eighth of the objects that the page opens with.
const bolt = "Bolt on C4.1 to C4.3 at 42 cm"

test "a click on an object plays it, and lights up its strings and their harmonics" {
  tab = open_tab("/")
  tab.click(bolt)
  expect moving_strings(tab) == [36, 37, 38] and objects(tab)[7] == bolt
  expect tab.count(css(".linked")) == 3 and tab.count(css(".linked[d='M660 484V211']")) == 1
  expect tab.count(css(".node[d='M639 347.5H681']")) == 1
}

test "an object can be dragged to other strings, and is heard there on the way" {
  tab = open_tab("/")
  carry(tab, bolt, 35, 20)
  tab.press("m")
  expect moving_strings(tab) == [33, 34, 35, 36]
  tab.pointer_up()
  expect objects(tab)[7] == "Bolt on B3.2 to C4.1 at 20 cm" and objects(tab).size == 14
}

test "an object that's dragged onto another goes back" {
  tab = open_tab("/")
  before = objects(tab)
  carry(tab, bolt, 43, 30)
  tab.pointer_up()
  expect objects(tab) == before
  expect tab.is_visible("That would overlap the rubber on D4.1 to D#4.3 at 28 cm.")
}

test "an object that's dragged out of the piano is removed" {
  tab = open_tab("/")
  carry(tab, bolt, 37, 120)
  expect tab.is_visible("Let go to take it out")
  tab.pointer_up()
  expect objects(tab).size == 13 and not objects(tab).has(bolt)
}

test "pulling an end stretches an object over more strings" {
  tab = open_tab("/")
  tab.click(bolt)
  carry(tab, "Stretch the treble end", 42, 10)
  tab.pointer_up()
  expect objects(tab)[7] == "Bolt on C4.1 to C#4.3 at 42 cm"
}

test "Escape puts back an object that's being dragged" {
  tab = open_tab("/")
  carry(tab, bolt, 37, each(60, 120))
  tab.press("escape")
  tab.pointer_up()
  expect objects(tab)[7] == bolt and tab.is_disabled("Undo")
}

test "deleting an object in mid-drag ends the drag, and the next one works" {
  tab = open_tab("/")
  carry(tab, "Rubber on C5.1 to C5.3 at 22 cm", 19, 30)
  tab.press("delete")
  tab.pointer_up()
  carry(tab, bolt, 37, 60)
  tab.pointer_up()
  expect objects(tab).size == 13 and objects(tab)[7] == "Bolt on C4.1 to C4.3 at 60 cm"
}

test "a context menu ends a drag" {
  tab = open_tab("/")
  carry(tab, bolt, 37, 60)
  tab.fire_event(bolt, "contextmenu")
  tab.pointer_up()
  expect objects(tab)[7] == bolt
}

test "a stretch ends when the pointer lets go, even if Tab has picked another object" {
  tab = open_tab("/")
  tab.click(bolt)
  carry(tab, "Stretch the treble end", 42, 10)
  tab.press("tab")
  tab.pointer_up()
  expect objects(tab)[7] == "Bolt on C4.1 to C#4.3 at 42 cm"
}

test "whatever is held, and whatever key is pressed meanwhile, letting go empties the hand" {
  set_time_limit(120s)
  (held, has_moved) = (each("Paper", bolt, "Stretch the bass end"), each(false, true))
  pair = "Bolt C4.1 C4.3 42 cm\nRubber G4.1 G4.3 30 cm"
  tab = open_with(pair)
  for key in ["tab", "escape", "enter", "up", "=", "delete", "ctrl+z"] {
    tab.store(:local, "piano-chart", pair)
    tab.click(bolt)
    tab.hover(held)
    tab.pointer_down()
    if has_moved { point_at(tab, 31, 60) }
    tab.press(key)
    tab.pointer_up()

    // Only an empty hand offers to drop a new object.
    point_at(tab, 19, 70)
    expect tab.count(css(".lifted")) == 0
    expect tab.texts(css(".landing text")) == ["F#3.1 to F#3.3, 70 cm"]
  }
}
