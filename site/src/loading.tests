// The box in Load, and the files that are opened in it.
import test_tabs { BrowserTab, css }
import ./state/speakers { Speakers }
import ./visitor { NoSpeakers, objects, open_with }

with test_tabs, Speakers = NoSpeakers {}

const box = css("textarea")

fn open_file(tab: BrowserTab, contents: Str) {
  tab.add_file("chart.txt", "text/plain", contents)
  tab.type(css("input[type=file]"), "chart.txt")
}

test "rows that are typed over a file's text are kept until they're loaded" {
  rows = "Bolt C4.1 C4.3 40 cm\nRubber G4.1 G4.2 27 cm"
  file = each("shopping list", "", "Paper E3.1 E3.3 40 cm")
  tab = open_with("Title: Mine")
  tab.click("Load")
  open_file(tab, file)
  if file.starts_with("Paper") { tab.click("Keep mine") }
  tab.type(box, rows)
  if each(true, false) { tab.press("escape") } else { tab.reload() }
  tab.click("Load")
  expect tab.value(box) == rows

  open_file(tab, "shopping list")
  expect tab.value(box) == "shopping list"
  tab.press("escape")
  tab.click("Load")
  expect tab.value(box) == rows

  tab.click("Load these rows")
  tab.click("Load it")
  expect objects(tab) == ["Bolt on C4.1 to C4.3 at 40 cm", "Rubber on G4.1 to G4.2 at 27 cm"]
  tab.click("Load")
  expect tab.value(box) == ""
}
