// What the page tests share.
import test_tabs { BrowserTab, css, open_blank_tab, wait }
import ./rules/layout
import ./rules/piano { StringId }
import ./state/speakers { Speakers }

// A test's browser never runs the audio thread. With no speakers, the page runs the same piano
// itself, and a test can watch what the strings do.
pub data NoSpeakers {}

pub NoSpeakers is Speakers {
  fn exist(self) -> Bool { false }
}

// The strings that are seen to be moving, a moment from now.
pub fn moving_strings(tab: BrowserTab) -> List<Int> {
  wait(60ms)
  var moving = List<Int>()
  for string in 0..75 {
    if tab.count(css(".moving[data-string='{string}']")) == 1 { moving.push(string) }
  }

  moving
}

pub const picture = css("#contents")

pub fn point_at(tab: BrowserTab, string: StringId, distance: Int) {
  tab.point_at(picture, layout.string_x(string), layout.distance_y(distance))
}

// What the objects in the piano are called, in the order that they went in.
pub fn objects(tab: BrowserTab) -> List<Text> {
  List.filled_by(tab.count(css(".object")), i => tab.name_of(css("#object-{i}")))
}

pub fn open_with(chart: Str) -> BrowserTab {
  tab = open_blank_tab()
  tab.store(:local, "piano-chart", chart)
  tab.visit("/")
  tab
}

pub fn stored_chart(tab: BrowserTab) -> Text {
  tab.stored(:local, "piano-chart") else panic("nothing was saved")
}

pub fn saved_steps(tab: BrowserTab) -> List<Text> {
  stored_chart(tab).lines().filter(line => line.starts_with("Step ")).map(line => "{line}")
}
