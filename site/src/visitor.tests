// What the page tests share.
import test_tabs { BrowserTab, css }
import ./state/speakers { Speakers }

// A test's browser never runs the audio thread. With no speakers, the page runs the same piano
// itself, and a test can watch what the strings do.
pub data NoSpeakers {}

pub NoSpeakers is Speakers {
  fn exist(self) -> Bool { false }
}

// The strings that are seen to be moving.
pub fn moving_strings(tab: BrowserTab) -> List<Int> {
  var moving = List<Int>()
  for string in 0..75 {
    if tab.count(css(".moving[data-string='{string}']")) == 1 { moving.push(string) }
  }

  moving
}
