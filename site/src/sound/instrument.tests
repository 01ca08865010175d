import ../rules/piano { StringId }
import ../rules/samples { Change, Drop, prepared_by, thing }
import ../rules/things { Kind }
import ./ear { between, harmonic_share, hiss, loudness, strength_at }

const middle_c = 12
const pitch = 261.63

fn with_things(things: [Thing]) -> Instrument {
  var instrument = Instrument()
  instrument.prepare(Preparation.of(things))
  instrument
}

// Both channels, mixed.
fn listen(edit instrument: Instrument, seconds: F64) -> List<F64> {
  frames = (seconds * 48_000.0).to_int_clamped()
  var block = List.filled(2 * frames, F32(0.0))
  instrument.play(edit block)
  List.filled_by(frames, i => F64(block[2 * i]) + F64(block[2 * i + 1]))
}

fn middle_c_with(things: [Thing], pedal: SoftPedal = :up, strength: F64 = 0.7) -> List<F64> {
  var instrument = with_things(things)
  instrument.strike(middle_c, pedal, strength)
  listen(edit instrument, 0.6)
}

fn moving_strings(instrument: Instrument) -> List<Int> {
  var moving = List<Int>()
  for string, wire in instrument.wires {
    if wire.swing(wire.point_at(12.0)) != 0.0 { moving.push(string) }
  }

  moving
}

test "a key moves its three strings, or the first two with the soft pedal down" {
  for note in 0..piano.note_count {
    var instrument = Instrument()
    instrument.strike(note, :down, 0.7)
    _ = listen(edit instrument, 0.02)
    expect moving_strings(instrument) == [3 * note, 3 * note + 1]
    instrument.strike(note, :up, 0.7)
    _ = listen(edit instrument, 0.02)
    expect moving_strings(instrument) == [3 * note, 3 * note + 1, 3 * note + 2]
  }
}

test "a bolt's note rings on, with a low hum and overtones that aren't the note's" {
  plain = between(middle_c_with([]), 0.0, 0.2).list()
  gong = middle_c_with([thing(:bolt, 36, 38, 24)])
  expect harmonic_share(plain, pitch) > 0.5
  expect harmonic_share(between(gong, 0.0, 0.2), pitch) < 0.1
  expect loudness(between(gong, 0.5, 0.6)) > 0.25 * loudness(between(gong, 0.0, 0.1))

  var hum = 0.0
  for hertz in 140..220 by 4 {
    hum = max(hum, strength_at(between(gong, 0.0, 0.2), F64(hertz)))
  }

  expect hum > 0.3 * loudness(gong)
}

test "rubber deadens a note, wherever it's put" {
  dead = middle_c_with([thing(:rubber, 36, 38, each(16, 30, 39, 70))])
  expect loudness(between(dead, 0.5, 0.6)) < 0.2 * loudness(between(middle_c_with([]), 0.5, 0.6))
}

test "rubber halfway along leaves the octave ringing" {
  sound = middle_c_with([thing(:rubber, 36, 38, 39)])
  late = between(sound, 0.3, 0.5)
  expect strength_at(late, 2.0 * pitch) > 100.0 * strength_at(late, pitch)
}

test "paper buzzes after a hard blow, and stops while the string is still ringing" {
  paper = thing(:paper, 36, 38, 39)
  var instrument = with_things([paper])
  instrument.strike(middle_c, :up, 0.7)
  early = listen(edit instrument, 0.2)
  expect instrument.buzzing() == [paper]
  _ = listen(edit instrument, 0.8)
  late = listen(edit instrument, 0.3)
  expect instrument.buzzing().is_empty() and loudness(late) > 0.01
  expect hiss(early) / loudness(early) > 20.0 * hiss(late) / loudness(late)
}

test "paper anywhere buzzes at the hardest touch, and never at the softest" {
  set_time_limit(120s)
  var instrument = Instrument()
  for string in 0..piano.string_count {
    length = piano.length_of(string)
    for distance in [16, length / 2, length - 8] {
      paper = thing(:paper, string, string, distance)
      instrument.prepare(Preparation.of([paper]))
      for strength in [0.1, 1.0] {
        instrument.hush()
        instrument.strike(string / 3, :up, strength)
        _ = listen(edit instrument, 0.019)
        expect instrument.buzzing().has(paper) == (strength == 1.0)
      }
    }
  }
}

test "a blow too gentle to reach the paper sounds just as if there were none" {
  papered = middle_c_with([thing(:paper, 34, 40, 39)], strength: 0.15)

  // One voice is rounded to an F32 here, where three are without the paper.
  for i, sample in middle_c_with([], strength: 0.15) { expect papered[i].is_near(sample, 1e-7) }
}

test "an object across two notes sets its own strings moving, and no others" {
  var instrument = with_things([thing(each(Kind.bolt, Kind.rubber, Kind.paper), 38, 40, 30)])
  instrument.strike(middle_c, :up, 0.7)
  _ = listen(edit instrument, 0.05)
  expect moving_strings(instrument) == [36, 37, 38, 39, 40]
}

test "with the soft pedal down, an object on the third string isn't heard at all" {
  bolt = thing(:bolt, 38, 40, 30)
  expect middle_c_with([bolt], pedal: :down) == middle_c_with([], pedal: :down)
  expect middle_c_with([bolt]) != middle_c_with([])
}

test "an object dropped into a ringing piano changes no string that it isn't linked to" (
  drops: List<Drop>,
  extra: Drop,
) {
  set_time_limit(120s)
  var prepared = prepared_by(drops)
  var without = with_things(prepared.things)
  for note in 0..piano.note_count { without.strike(note, :up, 1.0) }
  _ = listen(edit without, 0.005)

  prepared.place(extra.thing()) catch _ { return }
  var with_it = copy without
  with_it.prepare(prepared)
  _ = listen(edit without, 0.01)
  _ = listen(edit with_it, 0.01)
  linked = voices.voice_of(prepared, extra.thing().first)
  for string in 0..piano.string_count {
    expect linked.has(string) or with_it.wires[string] == without.wires[string]
  }
}

test "an object that's narrowed, moved or taken out lets go of the strings that it has left" {
  kind = each(Kind.bolt, Kind.rubber, Kind.paper)
  (left, moving) = each<(List<Thing>, List<Int>)>(
    ([thing(kind, 34, 38, 30)], [34, 35, 36, 37, 38]),
    ([thing(kind, 36, 40, 30)], [36, 37, 38, 39, 40]),
    ([thing(kind, 39, 45, 30)], [36, 37, 38]),
    ([], [36, 37, 38]),
  )

  var instrument = with_things([thing(kind, 34, 40, 30)])
  instrument.prepare(Preparation.of(left))
  instrument.strike(middle_c, :up, 1.0)
  _ = listen(edit instrument, 0.05)

  // This also sees a push on a string that nothing is moving on.
  at_rest = with_things(left)
  for string, wire in instrument.wires {
    expect (wire != at_rest.wires[string]) == moving.has(string)
  }
}

test "a note rings again once its rubber is taken out" {
  var instrument = with_things([thing(:rubber, 36, 38, 30)])
  instrument.prepare(Preparation())
  instrument.strike(middle_c, :up, 0.7)
  expect listen(edit instrument, 0.6) == middle_c_with([])
}

test "a note rings on while an object that links it to silent strings comes and goes" {
  var instrument = with_things([])
  instrument.strike(middle_c, :up, 0.15)
  var left_alone = copy instrument
  for things in [[thing(:paper, 34, 40, 39)].list(), []] {
    instrument.prepare(Preparation.of(things))
    _ = listen(edit instrument, 0.05)
    _ = listen(edit left_alone, 0.05)
    expect instrument.shapes() == left_alone.shapes() and instrument.shapes().size == 3
  }
}

fn strike_every_key(edit instrument: Instrument) -> List<F64> {
  for note in 0..piano.note_count { instrument.strike(note, :up, 1.0) }
  listen(edit instrument, 0.01)
}

type Changes = List<Change> where it.size <= 6

test "a piano sounds the same however its objects came to be where they are" (
  drops: List<Drop>,
  changes: Changes,
) {
  set_time_limit(120s)
  var prepared = prepared_by(drops)
  var worn = with_things(prepared.things)
  _ = strike_every_key(edit worn)
  for change in changes {
    prepared = change.made_to(prepared)
    worn.prepare(prepared)
    _ = listen(edit worn, 0.001)
  }

  worn.hush()
  var fresh = with_things(prepared.things)
  (worn_sound, fresh_sound) = (strike_every_key(edit worn), strike_every_key(edit fresh))
  expect worn.shapes() == fresh.shapes()

  // Paper's crackle is noise, which differs from one note to the next.
  expect worn_sound == fresh_sound or not fresh.buzzing().is_empty()
}

test "an object that's moved, resized or taken out changes no string that it wasn't linked to" (
  drops: List<Drop>,
  change: Change,
) {
  set_time_limit(120s)
  before = prepared_by(drops)
  after = change.made_to(before)
  var left_alone = with_things(before.things)
  _ = strike_every_key(edit left_alone)

  var changed = copy left_alone
  changed.prepare(after)
  _ = listen(edit left_alone, 0.01)
  _ = listen(edit changed, 0.01)
  for string in 0..piano.string_count {
    if voices.voice_of(before, string) == voices.voice_of(after, string) {
      expect changed.wires[string] == left_alone.wires[string]
    }
  }
}

test "the voices add up to a plain piano, where every object and string takes every step" (
  drops: List<Drop>,
  note: Note,
  pedal: SoftPedal,
) {
  set_time_limit(120s)
  things =
    prepared_by([Drop { kind: :bolt, first: 3 * note, width: 4, distance: 16 }] + drops).things
  var instrument = with_things(things)
  instrument.strike(note, pedal, 1.0)
  _ = listen(edit instrument, 0.01)

  var wires = List.filled_by(75, string => Wire(string))
  var fittings = things.map(placed => Fitting(placed, wires))
  for string, edit wire in wires {
    rubbers =
      things.count(placed => placed.kind == :rubber and placed.first <= string <= placed.last)
    wire.set_drag(3.0 * F64(rubbers))
    if string / 3 == note and (pedal == :up or string % 3 != 2) { wire.strike(1.0) }
  }

  for _ in 0..480 {
    for edit fitted in fittings { _ = fitted.act(edit wires, 0) }
    for edit wire in wires { _ = wire.advance() }
  }

  for string, wire in wires { expect instrument.wires[string].shape() == wire.shape() }
}

test "a piano that's packed with objects still dies away" {
  kinds = each(1, 3)
  var packed = List<Thing>()
  for i in 0..48 {
    packed.push(Thing.near(Kind.all[i % kinds], i / 6 * 9 + i % 6 / 2, 9, 16 + i % 6 * 7))
  }

  var instrument = with_things(packed)
  for note in 0..piano.note_count { instrument.strike(note, :down, 1.0) }
  sound = listen(edit instrument, 1.0)
  expect loudness(between(sound, 0.9, 1.0)) < 0.5 * loudness(between(sound, 0.0, 0.1))
}

test "the piano falls silent by itself, or at once when it's hushed" {
  var instrument = with_things([thing(:rubber, 36, 38, 30)])
  instrument.strike(middle_c, :up, 1.0)
  _ = listen(edit instrument, 3.0)
  expect not instrument.is_sounding()

  instrument.strike(0, :up, 1.0)
  _ = listen(edit instrument, 0.1)
  instrument.hush()
  expect loudness(listen(edit instrument, 0.1)) == 0.0
}
