import ../rules/samples { thing }

// If this drifted, paper would end up buzzing against a string that's at rest.
test "paper knows where its string really is, even if it's put in mid-note and struck often" {
  var wires: List<Wire> = [Wire(0)]
  wires[0].strike(1.0)
  for _ in 0..80 { _ = wires[0].advance() }

  var paper = Fitting(thing(:paper, 0, 0, 60), wires)
  for sample in 0..48_000 {
    if sample % 5000 == 0 { wires[0].strike(1.0) }
    _ = paper.act(edit wires, 0)
    contact = paper.contacts[0]
    if sample % 1000 == 999 {
      expect contact.swing.is_near(wires[0].swing(contact.point), 1e-9)
    }

    _ = wires[0].advance()
  }
}

test "paper buzzes at just those samples where a string really is past it, beside any object" {
  var wires = List.filled_by(5, string => Wire(string))
  var paper = Fitting(thing(:paper, 1, 3, 60), wires)
  kind = each(Kind.bolt, Kind.rubber, Kind.paper)
  var neighbor = Fitting(thing(kind, 3, 4, each(54, 66)), wires)
  for string in [0, each(1, 3), 4] { wires[string].strike(1.0) }

  var buzzes = 0
  for _ in 0..3000 {
    _ = neighbor.act(edit wires, 0)

    // Its own push changes the swing a little, so this is measured first.
    is_reached = wires[1..=3].any(wire => wire.swing(wire.point_at(60.0)).abs() > 0.22)
    is_heard = paper.act(edit wires, 0) != 0.0
    expect is_heard == is_reached
    buzzes += Int(is_heard)
    for edit wire in wires { _ = wire.advance() }
  }

  expect 0 < buzzes < 3000
}
