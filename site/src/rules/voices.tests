import ./samples { Drop, prepared_by, thing }

test "objects that share a string join all their strings into one voice" {
  chain = [thing(:bolt, 3, 5, 30), thing(:paper, 5, 8, 50)]
  prepared = Preparation.of(chain + [thing(:rubber, 9, 10, 30)])
  expect voice_of(prepared, each(3, 5, 8)) == Voice { first: 3, last: 8, things: chain }
  expect voice_of(prepared, 2) == Voice { first: 2, last: 2, things: [] }
}

test "the soft pedal hides an object that's only on a note's third string" {
  (rubber, bolt) = (thing(:rubber, 36, 37, 30), thing(:bolt, 38, 40, 30))
  prepared = Preparation.of([rubber, bolt])
  expect things_heard(prepared, 12, :up) == [rubber, bolt]
  expect things_heard(prepared, 12, :down) == [rubber]
  expect things_heard(prepared, 13, :down) == [bolt]
  expect things_heard(prepared, 11, :up).is_empty()
}

test "each string and each object is in exactly one voice" (drops: List<Drop>) {
  prepared = prepared_by(drops)
  all = voices(prepared)
  for string in 0..piano.string_count { expect all.count(voice => voice.has(string)) == 1 }
  for placed in prepared.things { expect all.count(voice => voice.things.has(placed)) == 1 }
}
