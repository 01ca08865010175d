import ./samples { Drop }

expect [string_x(0), string_x(1), string_x(3), string_x(74)] == [70.0, 84.0, 118.0, 1250.0]
expect [distance_y(0), distance_y(40), bridge_y(0)] == [484.0, 344.0, 64.0]

test "each key is under its own strings, and the white keys meet" {
  var edge = margin
  for note in 0..piano.note_count {
    span = key_span(note)
    expect span.left < string_x(3 * note) and string_x(3 * note + 2) < span.right
    if piano.is_black(note) { continue }
    expect span.left == edge
    edge = span.right
  }
}

test "an object dropped where one is drawn lands in the same place" (drop: Drop) {
  thing = drop.thing()
  middle = Spot { x: span_of(thing).middle(), y: distance_y(thing.distance) }
  expect is_inside(middle) and thing_at(middle, thing.kind, thing.width()) == thing
}

expect is_inside(Spot { x: 100.0, y: 100.0 }) and not is_inside(Spot { x: 1000.0, y: 100.0 })
