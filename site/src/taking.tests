import test_tabs { BrowserTab, css, open_tab, wait }
import ./rules/piano { Touch }
import ./state/speakers { Speakers }
import ./visitor {
  NoSpeakers, choose_example, holes, is_recording, objects, open_with, saved_steps, stored_chart,
}

with test_tabs, Speakers = NoSpeakers {}

// Returns as step 1 begins, at a tempo of 120.
fn count_in(tab: BrowserTab) {
  tab.click("Record")
  wait(2s)
}

fn is_turning(tab: BrowserTab) -> Bool {
  tab.is_visible("Stop the roll") and tab.count(css(".playing")) == 1
}

fn is_stopped(tab: BrowserTab) -> Bool {
  tab.is_visible("Play the roll") and tab.count(css(".playing")) == 0
}

fn is_down(tab: BrowserTab, note: Str) -> Bool {
  tab.count(css(".down[aria-label='Play {note}']")) == 1
}

test "a take punches each key at its nearest step, and one Undo takes it all back" {
  set_time_limit(120s)
  tab = open_with("Title: Bare")
  tab.click("Record")
  wait(1s)
  tab.press("w")
  expect is_down(tab, "D4")
  wait(1100ms)
  tab.press("q")
  wait(300ms)
  tab.key_down("shift")
  tab.press("e")
  tab.key_up("shift")
  expect is_down(tab, "E4")

  // A key stays down for 125 ms, so a second blow at 0.50 s would still show at 0.58 s.
  wait(180ms)
  expect not is_down(tab, "E4")
  wait(3370ms)
  tab.press("t")
  wait(150ms)
  expect is_down(tab, "C4") and not is_down(tab, "G4")
  wait(380ms)
  expect not is_down(tab, "E4")
  wait(80ms)
  expect is_down(tab, "E4")
  wait(440ms)
  tab.click("Stop the roll")
  expect saved_steps(tab) == ["Step 1: C4/70/full G4/70/full", "Step 3: E4/70/soft"]

  tab.click("Undo")
  expect tab.count(holes) == 0 and tab.is_disabled("Undo")
  tab.click("Redo")
  expect tab.count(holes) == 3
}

test "a reload keeps what has been played, in place of just its own note's hole" {
  tab = open_with("Step 3: D4 E4")
  tab.type("Touch", "40")
  count_in(tab)
  wait(550ms)
  tab.click("Play E4")
  expect is_recording(tab)
  tab.reload()
  expect saved_steps(tab) == ["Step 3: D4 E4/40/full"] and tab.count(holes) == 2
  expect not is_recording(tab) and tab.is_visible("Play the roll")
}

test "dropping a bolt ends the take, and each is undone by itself" {
  set_time_limit(120s)
  tab = open_with("Title: Bare")
  count_in(tab)
  wait(250ms)
  tab.press("q")
  visitor.point_at(tab, 22, 40)
  tab.pointer_down()
  tab.pointer_up()
  expect objects(tab) == ["Bolt on G3.1 to G3.3 at 40 cm"] and not is_recording(tab)
  expect saved_steps(tab) == ["Step 2: C4/70/full"]
  tab.click("Undo")
  expect objects(tab).is_empty() and tab.count(holes) == 1
  tab.click("Undo")
  expect tab.count(holes) == 0 and tab.is_disabled("Undo")
}

test "the count-in is shown, and punches only a key within half a step of step 1" {
  tab = open_with("Title: Bare")
  tab.click(each("Hush", "Play the roll"))
  wait(300ms)
  tab.click("Record")
  for beat in ["4", "3", "2"] {
    expect tab.texts(css(".lamp")) == [beat] and tab.count(css(".playing")) == 0
    tab.press("z")
    wait(530ms)
  }

  wait(283ms)
  tab.press("x")
  wait(4ms)
  tab.press_in("Play C4", "enter")
  wait(200ms)
  expect saved_steps(tab) == ["Step 1: C4/70/full"] and tab.texts(css(".playing")) == ["1"]
}

test "stopping, Hush and every other change end the take and keep it" {
  set_time_limit(120s)
  tab = open_with("Tempo: 220\nPaper C3.1 C3.1 40 cm")
  tab.click("Record")
  wait(1100ms)
  tab.press("q")
  way = each(
    "Record",
    "Stop the roll",
    "Hush",
    "escape",
    "Add to C4",
    "Empty it",
    "C3 at step 9",
    "Title",
    "Tempo",
    "Length",
    "a heard save",
    "a missed save",
  )
  match way {
    "escape" => tab.press("escape")
    "Title" | "Tempo" | "Length" => {
      tab.type(way, "50")
      tab.focus("Hush")
    }
    "a heard save" | "a missed save" => tab.store(
      :local,
      "piano-chart",
      stored_chart(tab) + "Length: 4",
      is_heard: way == "a heard save",
    )
    else => tab.click(way)
  }

  tab.press("w")
  expect not is_recording(tab) and is_stopped(tab)
  expect saved_steps(tab)[0] == "Step 1: C4/70/full" and not stored_chart(tab).contains("D4")
}

test "the take goes on through anything that doesn't change the chart, and records only keys" {
  set_time_limit(120s)
  tab = open_with("Paper C3.1 C3.1 40 cm\nStep 1: G4")
  count_in(tab)
  for control in ["Paper on C3.1 at 40 cm", "Soft pedal", "Rubber", "Full"] { tab.click(control) }
  tab.press("ctrl+z")
  tab.type("Touch", "25")
  wait(250ms)
  tab.press("q")
  expect is_recording(tab) and saved_steps(tab) == ["Step 1: G4", "Step 2: C4/25/soft"]
}

test "each take is one Undo, which also ends it, and an empty take is none" {
  tab = open_with("Title: Bare")
  for letters in ["qw", "", "er"] {
    if is_recording(tab) { tab.click("Record") }
    count_in(tab)
    for letter in letters.chars { tab.press("{letter}") }
  }

  tab.press("ctrl+z")
  tab.press("t")
  expect not is_recording(tab) and saved_steps(tab) == ["Step 1: C4/70/full D4/70/full"]
  tab.press("ctrl+z")
  expect tab.count(holes) == 0 and tab.is_disabled("Undo")
}

test "Undo in a take that has no key yet ends it, and takes back the change before it" {
  set_time_limit(120s)
  tab = open_with("Title: Bare")
  tab.click("C4 at step 1")
  count_in(tab)
  wait(100ms)
  expect is_recording(tab) and is_turning(tab)
  tab.click("Undo")
  expect not is_recording(tab) and is_stopped(tab) and tab.count(holes) == 0
  tab.click("Redo")
  expect not is_recording(tab) and is_stopped(tab) and saved_steps(tab) == ["Step 1: C4"]
}

test "an example that's loaded leaves a roll playing, but ends a take" {
  set_time_limit(120s)
  tab = open_with("Step 1: C4")
  tab.click("Play the roll")
  choose_example(tab, "Moths at the lamp")
  tab.click("Load it")
  wait(100ms)
  expect tab.value("Title") == "Moths at the lamp" and is_turning(tab)

  tab.click("Record")
  wait(100ms)
  expect tab.texts(css(".lamp")) == ["4"]
  choose_example(tab, "Tin gamelan")
  expect tab.value("Title") == "Tin gamelan" and tab.count(css("dialog")) == 0
  expect not is_recording(tab) and is_stopped(tab)
}

test "when two tabs record at once, the first to play a key keeps going" {
  (one, two) = (open_with("Title: Bare"), open_tab("/"))
  one.click("Record")
  count_in(two)
  one.press("q")
  two.press("w")
  one.press("e")
  expect is_recording(one) and not is_recording(two)
  expect saved_steps(two) == ["Step 1: C4/70/full E4/70/full"] and two.count(holes) == 2
}

test "a take goes on when nothing can be saved" {
  tab = open_with("Title: Bare")
  tab.set_storage_full(true)
  count_in(tab)
  tab.press("q")
  tab.press("w")
  expect is_recording(tab) and tab.count(holes) == 2
}

test "How to play explains recording" {
  tab = open_tab("/")
  tab.click("How to play")
  expect tab.has_text(css("dialog"), "press Record. After four clicks")
}

type Pause = Int where 0 <= it <= 300
type Few = Int where 0 <= it <= 2
data Played { pause: Pause, key: Few, is_soft: Bool, touch: Touch }
type Performance = List<Played> where it.size <= 8

// This tries every step, where the page works it out. At a tempo of 200, a step lasts 150 ms.
fn nearest_step(milliseconds: Int) -> Int {
  var best = -8
  for step in -8..30 {
    if (step * 150 - milliseconds).abs() <= (best * 150 - milliseconds).abs() { best = step }
  }

  best
}

test "any take leaves the holes that a plain model does" (played: Performance, extra_steps: Few) {
  set_time_limit(120s)
  (length, names) = (1 + extra_steps, ["C4", "D4", "E4"])
  tab = open_with("Tempo: 200\nLength: {length}\nStep 1: D4 G4")
  var model = Map<(Int, Text), Text>()
  for name in ["D4", "G4"] { model[(0, name)] = name }
  tab.click("Record")
  wait(975ms)
  var time = -225
  for key in played {
    wait(Duration.from_ms(key.pause))
    time += key.pause
    tab.type("Touch", "{key.touch}")
    if key.is_soft { tab.key_down("shift") }
    tab.press(["q", "w", "e"][key.key])
    if key.is_soft { tab.key_up("shift") }
    (step, name) = (nearest_step(time), names[key.key])
    pedal = if key.is_soft { "soft" } else { "full" }
    if step >= 0 { model[(step % length, name)] = "{name}/{key.touch}/{pedal}" }
  }

  var expected = List<Text>()
  for step in 0..length {
    words = ["C4", "D4", "E4", "G4"].filter_map(name => model.get((step, name)))
    if not words.is_empty() { expected.push("Step {step + 1}: {words.join(" ")}") }
  }

  expect saved_steps(tab) == expected
}

test "a key that's exactly between two steps goes to the later" {
  tab = open_with("Title: Bare")
  tab.click("Record")
  wait(1875ms)
  tab.press("q")
  wait(250ms)
  tab.press("w")
  expect saved_steps(tab) == ["Step 1: C4/70/full", "Step 2: D4/70/full"]
}
