import ./ear { between, loudness, strength_at }

fn one_second(string: StringId, strength: F64) -> List<F64> {
  var wire = Wire(string)
  wire.strike(strength)
  List.filled_by(48_000, _ => wire.advance())
}

test "every string is within three cents of its note" {
  for string in 0..piano.string_count {
    sound = one_second(string, 0.7)
    pitch = piano.pitch_of(piano.note_of(string))
    six_cents = (6.0 / 1200.0).exp2()
    in_tune = strength_at(sound, pitch)
    expect in_tune > 0.1
    expect in_tune > strength_at(sound, pitch * six_cents)
    expect in_tune > strength_at(sound, pitch / six_cents)
  }
}

test "a string fades, but is still ringing after a second" {
  sound = one_second(each(0, 37, 74), 0.7)
  left = loudness(between(sound, 0.9, 1.0)) / loudness(between(sound, 0.0, 0.1))
  expect 0.1 < left < 0.6
}

test "a harder blow is louder and brighter" {
  (soft, hard) = (one_second(28, 0.2), one_second(28, 1.0))
  expect loudness(hard) > 4.0 * loudness(soft)
  expect ear.hiss(hard) / loudness(hard) > 1.5 * ear.hiss(soft) / loudness(soft)
}

test "a string that's stopped is silent, even under the hammer" {
  var wire = Wire(12)
  wire.strike(1.0)
  for _ in 0..each(3, 1000) { _ = wire.advance() }
  wire.stop()
  for _ in 0..1000 { expect wire.advance() == 0.0 }
}

test "the hardest blow swings the middle of any string by about 1" {
  var wire = Wire(each(0, 37, 74))
  middle = wire.point_at(wire.length / 2.0)
  wire.strike(1.0)
  var widest = 0.0
  for _ in 0..1000 {
    _ = wire.advance()
    widest = max(widest, wire.swing(middle).abs())
  }

  expect 0.7 < widest < 1.1
}
