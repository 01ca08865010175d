import ./samples { thing }

const bolt = thing(:bolt, 36, 38, 40)

test "an object is refused if it shares a string and is under 6 cm away" {
  var prepared = Preparation.of([bolt])
  refused =
    each(bolt, thing(:paper, 38, 44, 45), thing(:rubber, 30, 36, 35), thing(:paper, 33, 41, 40))
  expect prepared.place(refused) fails :overlaps(_)
  expect prepared.things == [bolt]
}

test "objects may lie side by side, or end to end" {
  neighbor = each(thing(:paper, 36, 38, 46), thing(:paper, 36, 38, 34), thing(:bolt, 39, 39, 40))
  expect Preparation.of([bolt, neighbor]).things == [bolt, neighbor]
}

test "an object that's moved isn't in its own way, but others are" {
  paper = thing(:paper, 36, 38, 50)
  nudged = thing(:bolt, 36, 38, 44)
  var prepared = Preparation.of([bolt, paper])
  prepared.move(bolt, nudged)
  expect prepared.move(nudged, thing(:bolt, 36, 38, 45)) fails :overlaps(_)
  expect prepared.move(bolt, thing(:bolt, 0, 0, 20)) fails :not_in_piano
  expect prepared.things == [nudged, paper]

  prepared.remove(nudged)
  prepared.remove(nudged)
  expect prepared.things == [paper]
}

test "the tray runs out after 48 objects" {
  var prepared = Preparation()
  for string in 0..48 { prepared.place(thing(:bolt, string, string, 20)) }
  expect prepared.place(thing(:bolt, 60, 60, 20)) fails :tray_is_empty
}

test "the nearest free place is found, until the strings are full" {
  expect Preparation.of([bolt]).room_for(thing(:paper, 38, 39, 38)) == thing(:paper, 38, 39, 34)
  full = Preparation.of([20, 30, 40, 50].map(distance => thing(:bolt, 74, 74, distance)))
  expect full.room_for(thing(:paper, 72, 74, 30)) is none
}
