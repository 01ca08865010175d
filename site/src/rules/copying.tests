import ./reading
import ./roll { Roll }
import ./samples { Drop, prepared_by, thing }
import ./things { Distance, Kind }
import ./writing

// The rows after copying the first row's note, or else the reason why that's refused.
fn outcome(rows: [Text], to: Str) -> List<Text> {
  before = reading.parse(rows.join("\n"))
  var after = copy before
  note = piano.note_named(to) else panic("no such note")
  copy_note(edit after, before.preparation.things[0], note) catch refusal {
    expect after == before
    return [refusal.reason()]
  }

  writing.write(after).lines()[4..].map(line => line.words().list().join(" "))
}

test "a copy is at the same fraction of the same strings, rounded up on a half" {
  pair: List<Text> = ["Rubber C4.1 C4.2 32 cm", "Bolt C4.3 C4.3 50 cm"]
  expect outcome(pair, "G4")[2..] == ["Rubber G4.1 G4.2 27 cm", "Bolt G4.3 G4.3 42 cm"]
  expect outcome(pair, "C3")[2..] == ["Rubber C3.1 C3.2 49 cm", "Bolt C3.3 C3.3 77 cm"]
  expect outcome(["Paper C3.1 C3.3 61 cm"], "C5")[1..] == ["Paper C5.1 C5.3 31 cm"]
  expect outcome(["Bolt C5.2 C5.3 52 cm"], "C3")[1..] == ["Bolt C3.2 C3.3 104 cm"]
}

test "a copy keeps clear of the hammers and the bridge" {
  expect outcome(["Rubber C3.1 C3.1 20 cm", "Bolt C3.2 C3.3 112 cm"], "C5")[2..]
    == ["Rubber C5.1 C5.1 16 cm", "Bolt C5.2 C5.3 52 cm"]
}

test "an object that reaches another note is neither copied nor taken out" {
  (bolt, rubber) = ("Bolt C4.1 C4.3 39 cm", "Rubber E4.1 E4.2 20 cm")
  (low, high) = ("Paper B3.3 C4.1 60 cm", "Paper E4.3 F4.2 55 cm")
  expect outcome([bolt, low, rubber, high], "E4") == [bolt, low, high, "Bolt E4.1 E4.3 35 cm"]
  expect outcome([low, bolt], "E4")
    == ["To copy a note, pick an object that lies wholly on its strings."]
}

test "a copy that would land on an object that stays is refused whole" {
  rows: List<Text> = ["Paper C4.1 C4.1 20 cm", "Bolt C4.1 C4.3 39 cm", "Rubber E4.1 E4.2 50 cm"]
  expect outcome(rows + ["Paper E4.3 F4.2 40 cm"], "E4")
    == ["That would overlap the paper on E4.3 to F4.2 at 40 cm."]
  expect outcome(rows + ["Paper E4.3 F4.2 41 cm"], "E4")[2..]
    == ["Paper E4.3 F4.2 41 cm", "Paper E4.1 E4.1 18 cm", "Bolt E4.1 E4.3 35 cm"]
}

test "copies that would overlap each other are refused, even if they'd be the very same" {
  expect outcome(["Bolt C3.1 C3.2 60 cm", "Paper C3.2 C3.3 70 cm"], "C5")
    == ["Two of the copies would overlap near 30 cm, since C5's strings are shorter."]
  expect outcome(["Bolt C3.1 C3.1 20 cm", "Bolt C3.1 C3.1 26 cm", "Bolt C5.1 C5.1 16 cm"], "C5")
    == ["Two of the copies would overlap near 16 cm, since C5's strings are shorter."]
}

test "the new note's objects are back in the tray before the copies come out" {
  names = List.filled_by(47, string => piano.string_name(string))
  rows = names.map(name => "Bolt {name} {name} 40 cm")
  expect outcome(rows, "D#4").size == 48
  expect outcome(rows, "C5") == ["The tray has only 48 objects, and that would take 2 more."]
}

test "a note that's already like the first is left just as it is" {
  rows: List<Text> = ["Bolt C4.1 C4.3 42 cm", "Bolt G4.1 G4.3 35 cm", "Paper C3.1 C3.1 40 cm"]
  expect outcome(rows, each("G4", "C4")) == rows
}

test "an object that has gone can't be copied, which would only empty the new note" {
  var kept = reading.parse("Bolt G4.1 G4.3 35 cm")
  expect copy_note(edit kept, thing(:bolt, 36, 38, 42), 19) fails :refused(:not_in_piano)
}

// This tries every distance that the strings allow, where the code works it out.
fn plain_copy(original: Thing, to: Note) -> Thing {
  shift = 3 * (to - original.first / 3)
  (old_length, new_length) = (piano.length_of(original.first), piano.length_of(3 * to))
  var best = 16
  for distance in 16..=new_length - 8 {
    miss = (distance * old_length - original.distance * new_length).abs()
    if miss <= (best * old_length - original.distance * new_length).abs() { best = distance }
  }

  thing(original.kind, original.first + shift, original.last + shift, best)
}

test "every distance on every note is copied to the nearest place on every other" {
  for from in 0..25 {
    for distance in 16..=things.farthest(3 * from) {
      original = thing(:bolt, 3 * from + 1, 3 * from + 2, distance)
      for to in 0..25 { expect copied(original, to) == plain_copy(original, to) }
    }
  }
}

// These keep to the few notes that are copied and copied to, so that their objects often meet.
const notes: List<Note> = [0, 1, 12, 23, 24]
type Pick = Int where 0 <= it < 5
type Third = Int where 0 <= it < 3
data Crowding { kind: Kind, note: Pick, string: Third, more: Third, distance: Distance }

fn Crowding.drop(self) -> Drop {
  Drop { kind: @kind, first: 3 * notes[@note] + @string, width: 1 + @more, distance: @distance }
}

test "copying does what taking objects out and dropping others in by hand would" (
  crowd: List<Crowding>,
  target: Pick,
  punched: Roll,
) {
  before = Chart { preparation: prepared_by(crowd.map(one => one.drop())), roll: punched }
  to = notes[target]
  for selected in before.preparation.things {
    from = selected.first / 3
    var by_hand = copy before.preparation, fits = selected.last / 3 == from
    for other in before.preparation.things {
      if 3 * to <= other.first and other.last < 3 * to + 3 { by_hand.remove(other) }
    }

    for other in before.preparation.things {
      if other.first < 3 * from or other.last >= 3 * from + 3 { continue }
      by_hand.place(plain_copy(other, to)) catch _ { fits = false }
    }

    var after = copy before, is_refused = false
    copy_note(edit after, selected, to) catch _ { is_refused = true }
    expected = if fits { by_hand.things } else { before.preparation.things }
    expect is_refused == not fits and after.roll == punched
    expect after.preparation.things.size == expected.size
    expect expected.all(wanted => after.preparation.things.has(wanted))
  }
}
