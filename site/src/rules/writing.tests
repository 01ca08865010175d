import ./preparation { Preparation }
import ./roll { Mark }
import ./samples { Drop, duet, prepared_by, thing }
import ./things { Kind }

test "a chart is a table that a person can read" {
  preparation = Preparation.of([thing(:bolt, 36, 40, 40), thing(:paper, 1, 1, 112)])
  expect write(Chart { title: "Duet", preparation }) == duet
  expect parse(duet) == Chart { title: "Duet", preparation }
}

test "every object that there can be comes back with its kind, strings and position" {
  set_time_limit(120s)
  kind = each(Kind.bolt, Kind.rubber, Kind.paper)
  for first in 0..75 {
    for last in first..min(first + 9, 75) {
      for distance in 16..=things.farthest(last) {
        chart = Chart { preparation: Preparation.of([thing(kind, first, last, distance)]) }
        expect parse(write(chart)) == chart
      }
    }
  }
}

test "any setup comes back whole, whatever its title" (
  title: Text,
  drops: List<Drop>,
  punched: Roll,
) {
  chart = Chart { title: tidy_title(title), preparation: prepared_by(drops), roll: punched }
  expect parse(write(chart)) == chart
}

test "a title can't smuggle in a row" {
  expect parse(write(Chart { title: "x\nBolt C4.1 C4.3 40 cm" })).preparation.things.is_empty()
}

test "a roll with no holes keeps its length" {
  chart = Chart { roll: Roll(each(1, 48, 256)) }
  expect parse(write(chart)) == chart
}

test "a marked hole is written with its touch and its pedal" {
  var punched = Roll(48)
  punched.punch(Hole { step: 2, note: 19 }, :plain)
  punched.punch(Hole { step: 2, note: 16 }, :marked(Mark { touch: 40, pedal: :up }))
  punched.punch(Hole { step: 2, note: 12 }, :marked(Mark { touch: 85, pedal: :down }))
  text = write(Chart { roll: punched })
  expect text.ends_with("Distance\n\nTempo: 120\nLength: 48\nStep 3: C4/85/soft E4/40/full G4\n")
  expect parse(text).roll == punched
}
