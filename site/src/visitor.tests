// What the page tests share.
import test_tabs { BrowserTab, css, open_blank_tab, wait }
import ./rules/layout
import ./rules/piano { StringId }
import ./state/speakers { Speakers }

// A test's browser never runs the audio thread. With no speakers, the page runs the same piano
// itself, and a test can watch what the strings do.
pub data NoSpeakers {}

pub NoSpeakers is Speakers {
  fn exist(self) -> Bool { false }
}

// The strings that are seen to be moving, a moment from now.
pub fn moving_strings(tab: BrowserTab) -> List<Int> {
  wait(60ms)
  var moving = List<Int>()
  for string in 0..75 {
    if tab.count(css(".moving[data-string='{string}']")) == 1 { moving.push(string) }
  }

  moving
}

pub const picture = css("#contents")

pub fn point_at(tab: BrowserTab, string: StringId, distance: Int) {
  tab.point_at(picture, layout.string_x(string), layout.distance_y(distance))
}

// Picks up the target, and holds it over the strings without letting go.
pub fn carry(tab: BrowserTab, target: Str, string: StringId, distance: Int) {
  tab.hover(target)
  tab.pointer_down()
  point_at(tab, string, distance)
}

// What the objects in the piano are called, in the order that they went in.
pub fn objects(tab: BrowserTab) -> List<Text> {
  List.filled_by(tab.count(css(".object")), i => tab.name_of(css("#object-{i}")))
}

pub fn open_with(chart: Str) -> BrowserTab {
  tab = open_blank_tab()
  tab.store(:local, "piano-chart", chart)
  tab.visit("/")
  tab
}

// For a test of what the browser does by itself, such as its own undo. The simulated browser has no
// layout, so asking for a size moves the whole test to Chromium, and only there can the size be
// real.
pub fn open_in_chromium(chart: Str) -> BrowserTab {
  tab = open_with(chart)
  expect tab.bounding_box(css("html")).width > 0.0
  tab
}

pub fn stored_chart(tab: BrowserTab) -> Text {
  tab.stored(:local, "piano-chart") else panic("nothing was saved")
}

pub fn saved_steps(tab: BrowserTab) -> List<Text> {
  stored_chart(tab).lines().filter(line => line.starts_with("Step ")).map(line => "{line}")
}

pub const duet = "Title: Duet\nBolt C4.1 C#4.2 40 cm\nPaper C3.2 C3.2 112 cm"
pub const duet_rows: List<Text> = ["Paper C3.2 C3.2 112 cm", "Bolt C4.1 C#4.2 40 cm"]

pub fn sheet_rows(tab: BrowserTab) -> List<Text> { tab.texts(css(".chart tbody tr")) }

pub const holes = css(".hole[aria-pressed=true]")

pub fn set_length(tab: BrowserTab, length: Str) {
  tab.type("Length", length)
  tab.press("enter")
}

pub fn is_recording(tab: BrowserTab) -> Bool { tab.attribute("Record", "aria-pressed") == "true" }

pub fn choose_example(tab: BrowserTab, title: Str) {
  tab.click("Examples")
  tab.click(title)
}

// The rest are for a tab that has Load open.
pub const load_box = css("textarea")

pub fn load_rows(tab: BrowserTab, rows: Str) {
  tab.paste(load_box, rows)
  tab.click("Load these rows")
}

pub fn open_file(tab: BrowserTab, contents: [u8]) {
  tab.add_file("chart.txt", "text/plain", contents)
  tab.type(css("input[type=file]"), "chart.txt")
}

pub fn drop_file(tab: BrowserTab, contents: [u8]) {
  tab.add_file("chart.txt", "text/plain", contents)
  tab.drop_files(css(".drop-zone"), ["chart.txt"])
}
