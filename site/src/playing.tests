import test_tabs { css, open_tab, role, wait }
import ./state/speakers { Speakers }
import ./visitor { NoSpeakers, load_box, moving_strings }

with test_tabs, Speakers = NoSpeakers {}

test "a key goes down, moves its three strings and comes back up" {
  tab = open_tab("/")
  tab.click("Play F#3")
  expect tab.name_of(css(".key.down")) == "Play F#3"
  expect moving_strings(tab) == [18, 19, 20]
  wait(200ms)
  expect tab.count(css(".key.down")) == 0
}

test "a bolt across two notes moves the strings of both" {
  tab = open_tab("/")
  tab.press("z")
  expect moving_strings(tab) == [0, 1, 2, 3, 4, 5]
}

test "Enter plays the focused key, and the browser's shortcuts play nothing" {
  tab = open_tab("/")
  tab.press("ctrl+b")
  tab.press_in("Play C#4", "enter")
  expect moving_strings(tab) == [39, 40, 41]
}

test "holding a letter strikes its note only once" {
  tab = open_tab("/")
  tab.key_down("g")
  wait(300ms)
  tab.key_repeat("g")
  expect tab.count(css(".key.down")) == 0
  expect moving_strings(tab) == [18, 19, 20]
}

test "the page says so if it can't make sound" {
  tab = open_tab("/")
  tab.press("z")
  expect tab.has_text(role(:alert), "won't play the piano's sound")
}

test "the soft pedal shifts the hammers off each note's third string" {
  tab = open_tab("/")
  tab.click("Soft pedal")
  expect tab.count(css(".hammers.shifted")) == 1 and tab.count(css(".missed")) == 25
  tab.press("g")
  tab.press("2")
  expect moving_strings(tab) == [18, 19, 39, 40]

  tab.click("Soft pedal")
  tab.press("g")
  expect moving_strings(tab) == [18, 19, 20, 39, 40]
}

test "Shift holds the pedal down until it's let go" {
  tab = open_tab("/")
  tab.key_down("shift")
  tab.press("g")
  expect tab.attribute("Soft pedal", "aria-pressed") == "true"
  expect moving_strings(tab) == [18, 19]
  tab.key_up("shift")
  expect tab.attribute("Soft pedal", "aria-pressed") == "false"
}

test "a key shows what it will sound, which the soft pedal can change" {
  tab = open_tab("/")
  expect tab.attribute("Play A3", "aria-description") == "Bolt and Rubber"
  tab.click("Soft pedal")
  expect tab.attribute("Play A3", "aria-description") == "Rubber"
  expect tab.count(css("[aria-label='Play A3'] .emblem")) == 1
  tab.click("Play A3")
  expect moving_strings(tab) == [27, 28]
}

test "Hush stops every string, but not the next note" {
  tab = open_tab("/")
  tab.click("Hush")
  tab.press("g")
  expect moving_strings(tab) == [18, 19, 20]
  tab.click("Hush")
  expect moving_strings(tab).is_empty()
}

test "paper shakes only while a string swings far enough to reach it" {
  tab = open_tab("/")
  tab.type("Touch", "10")
  tab.click("Play B4")
  expect moving_strings(tab) == [69, 70, 71] and tab.count(css(".buzzing")) == 0
  tab.type("Touch", "100")
  tab.click("Play B4")
  wait(60ms)
  expect tab.count(css(".buzzing .paper")) == 1
  wait(1s)
  expect tab.count(css(".buzzing")) == 0 and moving_strings(tab).has(70)
}

test "Shift holds the pedal for a click, even if it went down in the title" {
  tab = open_tab("/")
  tab.focus("Title")
  tab.key_down("shift")
  tab.click("Play F#3")
  expect moving_strings(tab) == [18, 19]
}

test "each click that plays a note has the pedal just if Shift is down, wherever it went down" {
  set_time_limit(120s)
  place = each("the page", "the title", "a dialog")
  tab = open_tab("/")
  for target in ["Play C4", "C4 at step 1", "Add to C4", "Paper on C4.2 at 60 cm"] {
    for is_soft in [true, false] {
      tab.store(:local, "piano-chart", "Paper C4.2 C4.2 60 cm")
      tab.type("Strings across", "1")
      tab.click("Hush")
      if place == "the title" { tab.focus("Title") }
      if place == "a dialog" { tab.click("How to play") }
      if is_soft { tab.key_down("shift") }
      if place == "a dialog" { tab.click("Close") }

      tab.click(target)
      wait(60ms)
      expect tab.count(css(".moving")) == if is_soft { 2 } else { 3 }
      if is_soft { tab.key_up("shift") }
    }
  }
}

test "Shift and a click in a dialog don't leave the pedal down" {
  tab = open_tab("/")
  tab.click("Load")
  tab.key_down("shift")
  tab.click(load_box)
  tab.key_up("shift")
  expect tab.attribute("Soft pedal", "aria-pressed") == "false"
}

test "Escape hushes while Shift holds the pedal down" {
  tab = open_tab("/")
  tab.key_down("shift")
  tab.press("g")
  tab.press("escape")
  expect moving_strings(tab).is_empty()
}
