import test_tabs { becomes_true, css, open_tab, wait }
import ./rules/layout

with test_tabs

test "the piano opens with 75 strings, and an example already in it" {
  tab = open_tab("/")
  expect tab.count(css(".string")) == 75
  expect tab.count(css(".layers .bolt")) == 6
  expect tab.count(css(".layers .rubber")) == 6
  expect tab.count(css(".layers .paper")) == 2
}

test "in a real browser, a key reaches the audio thread" {
  tab = open_tab("/")
  tab.press("q")
  expect becomes_true(2s, () => tab.name_of(css(".key.down")) == "Play C4")
  expect tab.count(css(".alert")) == 0
}

test "the page fits a phone, a tablet and a laptop" {
  tab = open_tab("/")
  tab.click("Add to C4")
  for width in [360, 768, 1024, 1280] {
    tab.resize(width, 800)
    expect not tab.overflows_horizontally(css("html"))
  }

  pedal = tab.bounding_box("Soft pedal")
  expect pedal.y + pedal.height < 800.0
}

test "a message covers neither the title nor the main buttons, on any screen" {
  tab = open_tab("/#chart=damaged")
  for width in [360, 768, 1024, 1280, 1920] {
    tab.resize(width, 800)
    message = tab.bounding_box(css(".toast"))
    for kept_clear in tab.bounding_boxes(css(".masthead, .tray, .console")) {
      expect not message.overlaps(kept_clear)
    }
  }
}

test "nothing that's clicked or typed at random breaks the page" {
  set_time_limit(120s)
  tab = open_tab("/")
  tab.run_random_steps(60)
  expect tab.count(css(".string")) == 75
}

test "a hammer is drawn under just the strings that it strikes" {
  tab = open_tab("/")
  is_soft = each(false, true)
  if is_soft { tab.click("Soft pedal") }
  wait(300ms)
  hammer = tab.bounding_boxes(css(".hammer .head"))[12]
  picture = tab.bounding_box(css("#inside"))
  for string in 35..=39 {
    x = picture.x + picture.width * layout.string_x(string) / layout.width
    is_struck = string is 36 | 37 or (string == 38 and not is_soft)
    expect (hammer.x < x < hammer.x + hammer.width) == is_struck
  }
}

test "the ruler and the chart's labels are where their strings and distances are" {
  tab = open_tab("/")
  expect tab.texts(css("#inside text[y='348']")) == ["40"]
  expect tab.texts(css(".chart text[x='132']")) == ["C#3"]
}
