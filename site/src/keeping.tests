import test_tabs { BrowserTab, css, open_blank_tab, open_tab }
import ./state/speakers { Speakers }
import ./visitor { NoSpeakers, objects, open_with, stored_chart }

with test_tabs, Speakers = NoSpeakers {}

test "a change can be undone and redone, and outlasts a reload" {
  tab = open_tab("/")
  before = objects(tab)
  after = before + ["Bolt on C4.1 to C4.3 at 31 cm"]
  tab.click("Add to C4")
  tab.click("Undo")
  expect objects(tab) == before and tab.is_disabled("Undo")
  tab.click("Redo")
  expect objects(tab) == after and tab.is_disabled("Redo")
  tab.reload()
  expect objects(tab) == after
}

test "two tabs share one piano, and neither can undo the other's work" {
  (one, two) = (open_tab("/"), open_tab("/"))
  one.click("Add to C4")
  two.click("Paper")
  two.click("Add to C4")
  expect objects(one)[14..] == ["Bolt on C4.1 to C4.3 at 31 cm", "Paper on C4.1 to C4.3 at 25 cm"]
  expect one.is_disabled("Undo")
}

test "a saved chart that overlaps is set aside, and not loaded" {
  tab = open_blank_tab()
  overlapping = "Bolt C4.1 C4.3 40 cm\nBolt C4.1 C4.3 41 cm"
  tab.store(:local, "piano-chart", overlapping)
  tab.visit("/")
  expect objects(tab).size == 14
  tab.click("Add to C4")
  expect tab.stored(:local, "piano-chart.unread") == overlapping
}

test "the piano can still be prepared when nothing can be saved" {
  tab = open_tab("/")
  tab.set_storage_full(true)
  tab.click("Add to C4")
  tab.click("Add to C4")
  expect objects(tab).size == 16
  tab.click("Undo")
  expect objects(tab).size == 15
  tab.click("Redo")
  expect objects(tab).size == 16
}

// A tab that's frozen in the background may not hear of another's saves.
fn open_stale(seen: Str, missed: Str) -> BrowserTab {
  tab = open_with(seen)
  tab.click("Add to C4")
  tab.click("Add to C4")
  tab.click("Undo")
  tab.store(:local, "piano-chart", stored_chart(tab) + missed, is_heard: false)
  tab
}

test "punching a hole keeps a bolt that this tab hadn't heard of" {
  tab = open_stale("Title: Mine", "Bolt G3.1 G3.3 40 cm")
  tab.click("D3 at step 2")
  tab.reload()
  expect objects(tab) == ["Bolt on C4.1 to C4.3 at 31 cm", "Bolt on G3.1 to G3.3 at 40 cm"]
}

test "no edit, Undo or Redo loses work that this tab hadn't heard of" {
  set_time_limit(120s)
  tab = open_stale("Step 1: C3", "Bolt G3.1 G3.3 40 cm\nStep 9: G4")
  control = each(
    "Add to C4",
    "Take it out",
    "Cover more strings",
    "Empty it",
    "Title",
    "Tempo",
    "Blank roll",
    "Undo",
    "Redo",
  )
  tab.focus(css("#object-0"))
  if control is "Title" | "Tempo" {
    tab.type(control, "99")
    tab.press("enter")
  } else {
    tab.click(control)
  }

  saved = stored_chart(tab)
  expect saved.contains("G3.1") == (control != "Empty it")
  expect saved.contains("Step 9: G4") == (control != "Blank roll")

  tab.focus("Hush")
  for _ in 0..3 { tab.press("ctrl+z") }
  expect stored_chart(tab).contains("G3.1") and stored_chart(tab).contains("Step 9: G4")
}
