// The printed sheet, and the ways that a chart travels.
import test_tabs { BrowserTab, css, open_tab, role }
import ./rules/piano
import ./state/speakers { Speakers }
import ./visitor {
  NoSpeakers, choose_example, drop_file, duet, duet_rows, holes, load_box, load_rows,
  moving_strings, objects, open_file, open_with, sheet_rows,
}

with test_tabs, Speakers = NoSpeakers {}

test "the chart lists and draws each object, from the bass up, and follows the piano" {
  tab = open_with(duet)
  expect sheet_rows(tab) == duet_rows
  expect tab.count(css(".chart [transform='translate(84 92)'] > .paper")) == 1
  expect tab.count(css(".chart [transform='translate(677 344)'] > .bolt")) == 1
  tab.press_in("Bolt on C4.1 to C#4.2 at 40 cm", "right")
  expect sheet_rows(tab)[1] == "Bolt C4.2 C#4.3 40 cm"
}

test "an empty piano's chart says so" {
  tab = open_with("Title: Silence")
  expect sheet_rows(tab).is_empty() and tab.is_visible("There's nothing in the piano yet.")
}

test "typing a title plays no notes" {
  tab = open_with(duet)
  tab.type("Title", "  Quiet   music ")
  tab.press("enter")
  expect moving_strings(tab).is_empty()
  tab.reload()
  expect tab.value("Title") == "Quiet music"
}

test "each title that's typed is undone in one step" {
  tab = open_with(duet)
  for title in ["Dawn", "Dusk "] {
    tab.type("Title", title)
    tab.press("enter")
  }

  for title in ["Dusk", "Dawn"] {
    expect tab.value("Title") == title
    tab.click("Undo")
  }

  expect tab.value("Title") == "Duet" and tab.is_disabled("Undo")
}

test "a printout has just the chart, with a row for each of 48 objects" {
  names = List.filled_by(48, string => piano.string_name(string))
  listed = names.map(name => "Bolt {name} {name} 20 cm")
  tab = open_with(listed.join("\n"))
  expect tab.is_visible("Soft pedal") and tab.is_visible("Print")
  tab.set_printing(true)
  expect sheet_rows(tab) == listed
  expect not tab.is_visible("Soft pedal") and not tab.is_visible("Print")
}

test "a chart that's saved restores every object on another computer" {
  set_time_limit(120s)
  tab = open_with(duet)
  tab.click("Save")
  saved = tab.downloads()[0]
  expect saved.name == "Duet.txt"

  other = open_tab("/", browser: "other")
  other.click("Load")
  if each(true, false) { drop_file(other, saved.body) } else { open_file(other, saved.body) }
  expect objects(other) == ["Bolt on C4.1 to C#4.2 at 40 cm", "Paper on C3.2 at 112 cm"]
  expect other.value("Title") == "Duet" and other.count(css("dialog")) == 0
  other.click("Undo")
  expect objects(other).size == 14
}

test "the rows of a printed chart can be typed back in" {
  printed = open_tab("/", browser: "other")
  tab = open_with(duet)
  tab.click("Load")
  load_rows(tab, sheet_rows(printed).join("\n"))
  tab.click("Load it")
  expect objects(tab).sorted() == objects(printed).sorted()
  tab.click("Load")
  expect tab.value(load_box) == ""
}

fn link_to_duet() -> Text { link_from(open_with(duet)) }

fn link_from(tab: BrowserTab) -> Text {
  tab.click("Copy a link")
  link = tab.copied() else panic("nothing was copied")
  "/#{link.cut('#').1 else ""}"
}

test "a link loads its chart, but only once" {
  friend = open_tab(link_to_duet(), browser: "friend")
  expect sheet_rows(friend) == duet_rows
  friend.click("Add to C4")
  friend.reload()
  expect sheet_rows(friend).size == 3 and friend.count(role(:dialog)) == 0
}

test "a link carries a full tray, a full roll and a title in any script" {
  set_time_limit(120s)
  listed = List.filled_by(48, i => {
    (from, to) = (piano.string_name(i / 4 * 6), piano.string_name(i / 4 * 6 + i % 6))
    "{["Bolt", "Rubber", "Paper"][i % 3]} {from} {to} {16 + i % 4 * 11} cm"
  })

  notes = List.filled_by(25, note => piano.note_name(note)).join(" ")
  steps = List.filled_by(16, step => "Step {step + 1}: {notes}")
  tab = open_with("Title: Étude #1 & 鐘?\n" + (listed + steps).join("\n"))
  friend = open_tab(link_from(tab), browser: "friend")
  expect sheet_rows(friend) == listed and friend.value("Title") == "Étude #1 & 鐘?"
  expect friend.count(holes) == 400
}

test "a link asks before it replaces someone's own work" {
  link = link_to_duet()
  first = open_tab("/", browser: "friend")
  first.click("Add to C4")
  friend = open_tab(link, browser: "friend")
  accepts = each(true, false)
  friend.click(if accepts { "Load it" } else { "Keep mine" })
  expect sheet_rows(friend).size == if accepts { 2 } else { 15 }
}

test "a link that's damaged or cut short changes nothing" {
  // These say "Bolt" and "Title: Duet".
  tab = open_tab(each("/#chart=Qm9sdA.end", "/#chart=VGl0bGU6IER1ZXQ"))
  expect tab.is_visible("That link's chart is damaged, so it wasn't loaded.")
  expect sheet_rows(tab).size == 14
}

test "an example takes the setup's place, and emptying the piano keeps its roll" {
  tab = open_with(duet)
  choose_example(tab, "Moths at the lamp")
  tab.click("Load it")
  expect tab.is_visible("Loaded “Moths at the lamp”, with 9 objects.")
  expect sheet_rows(tab)[0] == "Paper C3.1 D3.3 60 cm"
  tab.click("Empty it")
  expect objects(tab).is_empty() and tab.count(holes) == 15
  tab.click("Undo")
  tab.click("Undo")
  expect sheet_rows(tab) == duet_rows
}

test "a look at an example doesn't cost someone their own work" {
  tab = open_with(duet)
  choose_example(tab, "Moths at the lamp")
  tab.reload()
  expect sheet_rows(tab) == duet_rows
}

test "each way to load asks about work that another tab has saved, and no means no" {
  tab = open_tab("/")
  tab.store(:local, "piano-chart", duet, is_heard: false)
  way = each("example", "rows", "file")
  tab.click(if way == "example" { "Examples" } else { "Load" })
  if way == "example" {
    tab.click("Moths at the lamp")
  } else if way == "rows" {
    load_rows(tab, "Bolt E3.1 E3.3 40 cm")
  } else {
    open_file(tab, "Bolt E3.1 E3.3 40 cm")
  }

  tab.click("Keep mine")
  tab.reload()
  expect sheet_rows(tab) == duet_rows
}

const roll_lines = css(".chart .roll-lines > div")

test "the sheet prints the roll under its table, as lines that can be typed back in" {
  tab = open_with(duet + "\nStep 40: G4 C4/85/soft\nLength: 48\nStep 3: E4/40/full\nTempo: 90")
  tab.set_printing(true)
  expect tab.texts(roll_lines)
    == ["Tempo: 90", "Length: 48", "Step 3: E4/40/full", "Step 40: C4/85/soft G4"]
  table = tab.bounding_box(css(".chart table"))
  expect tab.bounding_box(css(".roll-lines")).y >= table.y + table.height

  other = open_tab("/", browser: "other")
  other.click("Load")
  load_rows(other, (sheet_rows(tab) + tab.texts(roll_lines)).join("\n"))
  expect sheet_rows(other) == duet_rows and other.texts(roll_lines) == tab.texts(roll_lines)
}

test "a blank roll prints nothing, but keeps its tempo and its length" {
  tab = open_with("Tempo: 90\nLength: 4\nStep 1: C4")
  expect tab.count(roll_lines) == 3
  tab.click("Blank roll")
  tab.reload()
  expect tab.count(roll_lines) == 0 and tab.value("Tempo") == "90" and tab.value("Length") == "4"
}

test "the fullest chart comes back the same from a file, a link and a reload, and prints whole" {
  set_time_limit(5m)
  listed = List.filled_by(48, i => "Bolt {piano.string_name(i)} {piano.string_name(i)} 20 cm")
  steps = List.filled_by(256, step => {
    words = List.filled_by(25, note => {
      touch = if note == step % 25 { 10 + step % 91 } else { 100 }
      "{piano.note_name(note)}/{touch}/{if (step + note) % 3 == 0 { "soft" } else { "full" }}"
    })

    "Step {step + 1}: {words.join(" ")}"
  })

  lines = ["Tempo: 77", "Length: 256"] + steps
  tab = open_with((listed + lines).join("\n"))
  way = each("file", "link", "reload")
  back = if way == "reload" { tab } else { open_tab("/", browser: "other") }
  if way == "file" {
    tab.click("Save")
    back.click("Load")
    open_file(back, tab.downloads()[0].body)
  } else if way == "link" {
    back.visit(link_from(tab))
  } else {
    tab.type("Title", "A")
  }

  back.reload()
  expect back.count(css(".hole[data-touch]")) == 6400
  expect sheet_rows(back) == listed and back.texts(roll_lines) == lines
  if way == "reload" {
    back.resize(700, 1000)
    back.set_printing(true)
    expect back.texts(roll_lines) == lines and not back.overflows_horizontally(roll_lines)
    (block, sheet) = (back.bounding_box(css(".roll-lines")), back.bounding_box(css(".chart")))
    last = back.bounding_box(css(".roll-lines > :last-child"))
    expect block.x >= 0.0 and block.x + block.width <= 700.0
    expect last.y + last.height < sheet.y + sheet.height
  }
}
