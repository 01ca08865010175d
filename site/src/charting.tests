import test_tabs { BrowserTab, css, open_blank_tab }
import ./rules/piano
import ./state/speakers { Speakers }
import ./visitor { NoSpeakers }

with test_tabs, Speakers = NoSpeakers {}

const duet = "Title: Duet\nBolt C4.1 C#4.2 40 cm\nPaper C3.2 C3.2 112 cm"
const duet_rows: List<Text> = ["Paper C3.2 C3.2 112 cm", "Bolt C4.1 C#4.2 40 cm"]

fn open_with(chart: Str) -> BrowserTab {
  tab = open_blank_tab()
  tab.store(:local, "piano-chart", chart)
  tab.visit("/")
  tab
}

fn rows(tab: BrowserTab) -> List<Text> { tab.texts(css(".chart tbody tr")) }

test "the chart lists and draws each object, from the bass up, and follows the piano" {
  tab = open_with(duet)
  expect rows(tab) == duet_rows
  expect tab.count(css(".chart [transform='translate(84 92)'] > .paper")) == 1
  expect tab.count(css(".chart [transform='translate(677 344)'] > .bolt")) == 1
  tab.press_in("Bolt on C4.1 to C#4.2 at 40 cm", "right")
  expect rows(tab)[1] == "Bolt C4.2 C#4.3 40 cm"
}

test "an empty piano's chart says so" {
  tab = open_with("Title: Silence")
  expect rows(tab).is_empty() and tab.is_visible("There's nothing in the piano yet.")
}

test "typing a title plays no notes" {
  tab = open_with(duet)
  tab.type("Title", "  Quiet   music ")
  tab.press("enter")
  expect tab.count(css(".moving")) == 0
  tab.reload()
  expect tab.value("Title") == "Quiet music"
}

test "a printout has just the chart, with a row for each of 48 objects" {
  names = List.filled_by(48, string => piano.string_name(string))
  listed = names.map(name => "Bolt {name} {name} 20 cm")
  tab = open_with(listed.join("\n"))
  expect tab.is_visible("Soft pedal") and tab.is_visible("Print")
  tab.set_printing(true)
  expect rows(tab) == listed
  expect not tab.is_visible("Soft pedal") and not tab.is_visible("Print")
}
