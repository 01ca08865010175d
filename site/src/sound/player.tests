import ../rules/piano { SoftPedal, Touch }
import ../rules/reading

fn roll_of(text: Str) -> Roll {
  reading.parse(text).roll catch _ { panic("a test's roll can't be read") }
}

const two_notes = roll_of("Step 1: C3\nStep 4: C4")

fn playing(punched: Roll) -> Request { Request { new_roll: punched, motion: :playing } }

fn stroke(note: Note, touch: Touch, pedal: SoftPedal) -> Stroke {
  Stroke { note, mark: Mark { touch, pedal } }
}

// Plays in blocks of 10 ms.
fn after(edit player: Player, milliseconds: Int, request: Request) -> Report {
  _ = player.answer(request)
  for _ in 0..milliseconds / 10 {
    var block = List.filled(960, F32(0.0))
    player.fill(edit block)
  }

  player.answer(request)
}

test "the roll strikes each hole on time, and goes round again" {
  var player = Player()
  rolling = playing(two_notes)
  expect after(edit player, 10, rolling).keys_down == [0]
  expect after(edit player, 740, rolling).step == 2
  expect after(edit player, 10, rolling).keys_down == [12]
  expect after(edit player, 3240, rolling).step == 15
  expect after(edit player, 10, rolling).keys_down == [0]
}

test "a roll that's stopped strikes nothing, and starts again from the top" {
  var player = Player()
  _ = after(edit player, 700, playing(two_notes))
  stopped = after(edit player, 100, Request {})
  expect stopped.keys_down.is_empty() and stopped.step is none
  expect after(edit player, 10, playing(two_notes)).keys_down == [0]
}

test "the soft pedal shifts the hammers for the roll too" {
  var player = Player()
  plain = Mark { touch: 70, pedal: :down }
  expect after(edit player, 50, Request { ..playing(two_notes), plain }).shapes.keys() == [0, 1]
}

test "each key is struck with the pedal that it was pressed with, wherever that is now" {
  var player = Player()
  soft = stroke(0, 70, :down)
  full = stroke(12, 70, :up)
  plain = Mark { touch: 70, pedal: each(SoftPedal.up, SoftPedal.down) }
  _ = player.answer(Request { strokes: [soft, full], plain })
  expect after(edit player, 50, Request {}).shapes.keys() == [0, 1, 36, 37, 38]
}

test "a hush fades out within 10 ms" {
  var player = Player()
  _ = player.answer(Request { strokes: [stroke(12, 70, :up)] })
  _ = after(edit player, 50, Request {})
  _ = player.answer(Request { hushes: true })
  var block = List.filled(1920, F32(0.0))
  player.fill(edit block)
  expect block[..400].any(sample => sample > 0.05)
  expect block[740..].all(sample => sample.abs() < 0.02)
    and block[960..].all(sample => sample == 0.0)
}

test "gentle taps that wait for a suspended sound come out as one gentle note" {
  tap = Request { strokes: [stroke(12, 10, :up)] }
  var once = Player(), often = Player()
  _ = once.answer(tap)
  for _ in 0..8 { _ = often.answer(tap) }
  expect after(edit often, 10, Request {}) == after(edit once, 10, Request {})
}

// The times in milliseconds at which a note is struck, over the next stretch of 5 ms blocks.
fn times_struck(edit player: Player, note: Note, from: Int, to: Int) -> List<Int> {
  var times = List<Int>()
  for time in from..to by 5 {
    var block = List.filled(480, F32(0.0))
    player.fill(edit block)
    if player.keys_down.get(note) == key_travel - 240 { times.push(time) }
  }

  times
}

test "a roll loops at its own length" {
  var player = Player()
  _ = player.answer(playing(roll_of("Length: 3\nStep 1: C4")))
  expect times_struck(edit player, 12, 0, 2000) == [0, 750, 1500]
}

test "a roll that's cut short behind the playing step goes back to the top" {
  var player = Player()
  expect after(edit player, 1400, playing(two_notes)).step == 5
  expect after(edit player, 110, playing(roll_of("Length: 4"))).step == 0
}

fn first_samples(request: Request) -> List<F32> {
  var player = Player(), block = List.filled(1920, F32(0.0))
  _ = player.answer(request)
  player.fill(edit block)
  block
}

test "a hole sounds just as its key does, with its own mark or else the latest" (
  note: Note,
  mark: Mark,
  other: Mark,
) {
  by_key = first_samples(Request { strokes: [Stroke { note, mark }] })
  expect by_key.any(sample => sample != 0.0)

  var punched = Roll()
  punched.punch(Hole { step: 0, note }, :marked(mark))
  expect first_samples(Request { ..playing(punched), plain: other }) == by_key
  punched.punch(Hole { step: 0, note }, :plain)
  expect first_samples(Request { ..playing(punched), plain: mark }) == by_key
}

fn taking(text: Str, number: Int = 1) -> Request {
  Request { new_roll: roll_of(text), motion: :recording(number) }
}

test "a take counts in four beats, and then plays the roll round and round" {
  var player = Player()
  expect player.answer(taking("Length: 3\nStep 1: C4")).take_time == -2s
  expect times_struck(edit player, 12, -2000, 1600) == [0, 750, 1500]
  expect player.answer(Request { motion: :recording(1) }).take_time == 1600ms
}

test "a take starts from its count-in, whatever the roll was doing" {
  var player = Player()
  _ = after(edit player, 2600, each(playing(two_notes), taking("Step 1: C4")))
  report = player.answer(taking("Tempo: 60\nStep 1: C4", number: 2))
  expect report.take_time == -4s and report.step is none
  expect times_struck(edit player, 12, -4000, 100) == [0]
}

test "a click gives each beat of a take, even on a roll of odd length, and moves no string" {
  var player = Player(), clicks = List<Int>()
  is_recording = each(true, false)
  request = if is_recording { taking("Length: 3") } else { playing(Roll(3)) }
  _ = player.answer(request)
  for time in -2000..2000 by 50 {
    var block = List.filled(4800, F32(0.0))
    player.fill(edit block)
    if block.any(sample => sample > 0.1) { clicks.push(time) }
    report = player.answer(request)
    expect report.shapes.is_empty() and report.keys_down.is_empty()
  }

  expect clicks == if is_recording { [-2000, -1500, -1000, -500, 0, 500, 1000, 1500] } else { [] }
}

test "a key that's ahead of its step isn't struck again until the next time round" {
  (note, times) = each<(Note, List<Int>)>((16, [400, 1500]), (14, [500, 1500]))
  var player = Player()
  _ = after(edit player, 2400, taking("Length: 4"))
  strokes: List<Stroke> = [Stroke { ..stroke(16, 70, :down), recorded_at: 2 }]
  _ = player.answer(Request { ..taking("Length: 4\nStep 3: D4 E4/70/soft"), strokes })
  expect times_struck(edit player, note, 400, 2000) == times
}
