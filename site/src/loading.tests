// The box in Load, and the files that are opened in it.
import random
import test_tabs { css, open_tab }
import ./state/speakers { Speakers }
import ./visitor {
  NoSpeakers, drop_file, duet, duet_rows, load_box, load_rows, objects, open_file, open_in_chromium,
  open_with, saved_steps, sheet_rows, stored_chart,
}

with test_tabs, Speakers = NoSpeakers {}

const complaint = css("dialog .alert")

test "a chart that's blank, overlaps or isn't text is refused, and changes nothing" {
  tab = open_with(duet)
  tab.click("Load")
  tab.click("Load these rows")
  expect tab.texts(complaint) == ["That chart is blank."]
  tab.type(load_box, "Bolt E3.1 E3.3 40 cm\nPaper E3.3 F3.1 44 cm")
  tab.click("Load these rows")
  expect tab.texts(complaint) == ["Line 2: That would overlap the bolt on E3.1 to E3.3 at 40 cm."]
  drop_file(tab, [0xff, 0xd8])
  expect tab.texts(complaint) == ["That file isn't a chart."]
  tab.click("Cancel")
  expect sheet_rows(tab) == duet_rows
}

test "a bad length, mark or step is refused at its line, and changes nothing" {
  set_time_limit(120s)
  tab = open_with(duet)
  tab.click("Load")
  for text in [
    "Step 17: C4",
    "Length: 0",
    "Length: 257",
    "Step 1: C4/9/soft",
    "Step 1: C4/101/full",
    "Step 1: C4/70",
    "Step 1: C4/70/loud",
  ] {
    tab.type(load_box, text)
    tab.click("Load these rows")
    expect tab.texts(complaint)[0].starts_with("Line 1: ")
    expect tab.count(css("dialog")) == 1 and stored_chart(tab) == duet
  }
}

test "rows that are half typed in are still there after Escape" {
  tab = open_tab("/")
  tab.click("Load")
  tab.paste(load_box, "Bolt E3.1 E3.3 40 cm\nPaper C4")
  tab.press("escape")
  tab.click("Load")
  expect tab.value(load_box) == "Bolt E3.1 E3.3 40 cm\nPaper C4"
}

test "what's typed in any field outlasts any interruption" {
  tab = open_tab("/")
  field = each<Text>("Title", load_box)
  if field != "Title" { tab.click("Load") }
  tab.type(field, "Bolt C4")
  match each("reload", "escape", "close", "a bad file") {
    "reload" => tab.reload()
    "escape" => tab.press("escape")
    "close" => tab.close()
    else => {
      if field == "Title" { tab.click("Load") }
      open_file(tab, "Eggs")
      expect tab.value(load_box) == "Eggs"
    }
  }

  later = open_tab("/")
  if field != "Title" { later.click("Load") }
  expect later.value(field) == "Bolt C4"
}

test "rows that are typed over a file's text are kept until they're loaded" {
  rows = "Bolt C4.1 C4.3 40 cm\nRubber G4.1 G4.2 27 cm"
  file = each("shopping list", "", "Paper E3.1 E3.3 40 cm")
  tab = open_with("Title: Mine")
  tab.click("Load")
  open_file(tab, file)
  if file.starts_with("Paper") { tab.click("Keep mine") }
  tab.type(load_box, rows)
  if each(true, false) { tab.press("escape") } else { tab.reload() }
  tab.click("Load")
  expect tab.value(load_box) == rows

  open_file(tab, "shopping list")
  expect tab.value(load_box) == "shopping list"
  tab.press("escape")
  tab.click("Load")
  expect tab.value(load_box) == rows

  tab.click("Load these rows")
  tab.click("Load it")
  expect objects(tab) == ["Bolt on C4.1 to C4.3 at 40 cm", "Rubber on G4.1 to G4.2 at 27 cm"]
  tab.click("Load")
  expect tab.value(load_box) == ""
}

test "whatever was last typed is in the box until it's loaded, whatever happens in between" {
  set_time_limit(120s)
  var dice = random.new(each(0..6))
  tab = open_with("Title: Mine")
  tab.click("Load")

  // The model is the rows that a person is owed, and the text that they can see.
  var owed = "", shown = ""
  for turn in 0..25 {
    text = ["Title: {turn}", "Eggs {turn}", ""][dice.below(3)]
    way = dice.below(8)
    match way {
      0 | 1 => {
        shown = "{text} "
        tab.type(load_box, shown)
        owed = shown
      }
      2 | 3 => {
        open_file(tab, text)
        shown = text
      }
      4 | 5 => tab.click("Load these rows")
      6 => tab.press("escape")
      else => tab.reload()
    }

    if tab.count(css("dialog.confirm")) == 1 {
      is_loaded = dice.below(2) == 0
      tab.click(if is_loaded { "Load it" } else { "Keep mine" })
      if is_loaded and shown == owed { owed = "" }
    }

    if tab.count(load_box) == 0 {
      tab.click("Load")
      shown = owed
    }

    expect tab.value(load_box) == shown
  }

  later = open_tab("/")
  later.click("Load")
  expect later.value(load_box) == owed
}

test "loading some rows keeps others that a second tab has typed meanwhile" {
  (one, two) = (open_with("Title: Mine"), open_tab("/"))
  for tab in [one, two] { tab.click("Load") }
  one.type(load_box, "Bolt C4.1 C4.3 40 cm")
  one.click("Load these rows")
  two.type(load_box, "Paper C4")
  one.click("Load it")
  expect objects(two) == ["Bolt on C4.1 to C4.3 at 40 cm"] and two.value(load_box) == "Paper C4"
}

test "a Ctrl+Z that leaves a file's text as it is doesn't count as editing it" {
  set_time_limit(120s)

  // Chromium reports that key as an edit.
  tab = open_in_chromium("Title: Mine")
  tab.click("Load")
  tab.type(load_box, "Bolt C4")
  open_file(tab, "shopping\r\nlist\r")
  tab.press_in(load_box, "ctrl+z")
  tab.press("escape")
  tab.click("Load")
  expect tab.value(load_box) == "Bolt C4"
}

test "a file whose lines end in a carriage return alone loads whole" {
  set_time_limit(120s)
  tab = open_tab("/")
  tab.click("Load")
  open_file(tab, "Title: Gongs\rBolt C4.1 C4.3 40 cm\rTempo: 120\rLength: 48\rStep 20: E4\r")
  expect tab.value("Title") == "Gongs" and objects(tab) == ["Bolt on C4.1 to C4.3 at 40 cm"]
  expect tab.value("Length") == "48" and saved_steps(tab) == ["Step 20: E4"]
}

test "a file may have 100,000 bytes, and pasted text may have more" {
  set_time_limit(120s)
  row = "Bolt C4.1 C4.3 40 cm"
  tab = open_with("Title: Mine")
  tab.click("Load")
  tab.type(load_box, "Paper C4")
  open_file(tab, row.pad_end(100_001))
  expect tab.texts(complaint) == ["That file isn't a chart."] and tab.value(load_box) == "Paper C4"

  is_pasted = each(true, false)
  if is_pasted {
    tab.type(load_box, "")
    load_rows(tab, row.pad_end(100_001))
  } else {
    open_file(tab, row.pad_end(100_000))
  }

  expect objects(tab).is_empty()
  tab.click("Load it")
  expect objects(tab) == ["Bolt on C4.1 to C4.3 at 40 cm"]
}

test "loading a file leaves the rows that were typed" {
  tab = open_with("Title: Mine")
  tab.click("Load")
  tab.type(load_box, "Bolt C4.1 C4.3 40 cm")
  open_file(tab, "Paper E3.1 E3.3 40 cm")
  tab.click("Load it")
  expect objects(tab) == ["Paper on E3.1 to E3.3 at 40 cm"]
  tab.click("Load")
  expect tab.value(load_box) == "Bolt C4.1 C4.3 40 cm"
}
