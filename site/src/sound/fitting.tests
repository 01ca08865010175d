import ../rules/samples { thing }

// If this drifted, paper would end up buzzing against a string that's at rest.
test "paper knows where its string really is, even if it's put in mid-note and struck often" {
  var wires: List<Wire> = [Wire(0)]
  wires[0].strike(1.0)
  for _ in 0..80 { _ = wires[0].advance() }

  var paper = Fitting(thing(:paper, 0, 0, 60), wires)
  for sample in 0..48_000 {
    if sample % 5000 == 0 { wires[0].strike(1.0) }
    _ = paper.act(edit wires, 0)
    contact = paper.contacts[0]
    if sample % 1000 == 999 {
      expect contact.swing.is_near(wires[0].swing(contact.point), 1e-9)
    }

    _ = wires[0].advance()
  }
}
