import ./samples { Drop, thing }

const middle = Spot { x: 400.0, y: 400.0 }

test "an object that's picked up anywhere stays put until the pointer moves" (drop: Drop) {
  expect Gesture.moving(drop.thing(), middle).landing(middle) == drop.thing()
}

test "stretching leaves the other end where it was" (drop: Drop, end: End, x: i16) {
  before = drop.thing()
  after = stretched(before, end, F64(x))
  expect if end == :bass { after.last == before.last } else { after.first == before.first }
}

expect stretched(thing(:bolt, 6, 8, 30), :treble, 48.0) == thing(:bolt, 6, 11, 30)
expect stretched(thing(:bolt, 6, 8, 30), :treble, 480.0) == thing(:bolt, 6, 14, 30)
expect stretched(thing(:bolt, 6, 8, 30), :bass, 480.0) == thing(:bolt, 8, 8, 30)
