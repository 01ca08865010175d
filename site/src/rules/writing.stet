// Writes a chart as text.
import ./chart { Chart, columns, heading, tidy_title }
import ./notation { hole_in, object_in }
import ./notation_facts { has_no_roll, is_line_of, lists }
import ./piano { Note, SoftPedal }
import ./reading { parse }
import ./roll { Hole, Punch, Roll, Step }
import ./text_facts { is_one_line, is_word }
import ./things { Thing }

// Whatever its title and its roll, a chart that's written is never refused, and gives back every
// object with its kind, strings and position.
pub proof fn every_object_is_restored(chart: Chart) {
  claim parse(write(chart)).preparation.things == chart.preparation.things
}

// It gives back the whole roll too: its length, its tempo, and every hole with its marks.
pub proof fn the_whole_roll_is_restored(chart: Chart) {
  spec loaded = parse(write(chart)).roll
  claim loaded.length() == chart.roll.length() and loaded.tempo == chart.roll.tempo
  claim every hole: Hole { loaded.punch_at(hole) == chart.roll.punch_at(hole) }
}

pub fn write(chart: Chart) -> Text {
  claim result.starts_with(heading) and lists(result, chart.preparation.things)
  claim notation.describe(result.bytes.line_list(), chart.roll)
  claim never panics

  title = tidy_title(chart.title)
  var text = "{heading}\nTitle: {title}\n\n"
  proof notation_facts.top_lists_nothing(title)

  names = column_names()
  proof notation_facts.lists_add_up(text, [], names, [])
  text.add(names)

  for done, thing in chart.preparation.things {
    // The text so far is itself a chart, of the objects that are done.
    invariant lists(text, chart.preparation.things[..done]) and has_no_roll(text)

    next = row_for(thing)
    proof notation_facts.lists_add_up(text, chart.preparation.things[..done], next, [thing])
    text.add(next)
  }

  ending = roll_text(chart.roll)
  proof notation_facts.lists_add_up(text, chart.preparation.things, ending, [])
  proof notation_facts.roll_may_follow(text.bytes.line_list(), ending.bytes.line_list(), chart.roll)
  text + ending
}

pub fn roll_text(punched: Roll) -> Text {
  claim lists(result, []) and notation.describe(result.bytes.line_list(), punched)

  if punched == Roll() { return "" }
  var text = "\nTempo: {punched.tempo}\nLength: {punched.length()}\n"
  proof notation_facts.settings_read_back(punched.tempo, punched.length())
  for step in 0..punched.length() {
    invariant lists(text, [])
    invariant notation.tempo_of(text.bytes.line_list()) == punched.tempo
    invariant notation.length_of(text.bytes.line_list()) == punched.length()
    invariant every line in text.bytes.line_list() { notation.step_on(line) <= step }
    invariant every hole: Hole {
      notation.punch_of(text.bytes.line_list(), hole)
        == if hole.step < step { punched.punch_at(hole) } else { none }
    }

    next = step_text(punched, step)
    proof notation_facts.lists_add_up(text, [], next, [])
    text.add(next)
  }

  text
}

fn step_text(punched: Roll, step: Step) -> Text {
  spec lines = result.bytes.line_list()
  claim lists(result, [])
  claim every line in lines { notation.step_on(line) == step + 1 }
  claim lines.flat_map(line => notation.tempos_on(line)) == []
  claim lines.flat_map(line => notation.lengths_on(line)) == []
  claim every hole: Hole {
    notation.punch_of(lines, hole) == if hole.step == step { punched.punch_at(hole) } else { none }
  }

  var words = List<Text>()
  for note in 0..piano.note_count {
    invariant every word in words { is_word(word) and hole_in(word) is not none }
    invariant every other: Note {
      words.flat_map(word => notation.punches_in(word, other)).last()
        == if other < note { punched.punch_at(Hole { step, note: other }) } else { none }
    }

    if punched.punch_at(Hole { step, note }) is some(punch) { words.push(hole_text(note, punch)) }
  }

  if words.is_empty() { return "" }
  proof notation_facts.step_reads_back(step + 1, words)
  "Step {step + 1}: {words.join(" ")}\n"
}

fn hole_text(note: Note, punch: Punch) -> Text {
  claim is_word(result) and hole_in(result) is some(named) and named.0 == note and named.1 == punch

  proof piano.note_reads_back(note)
  :marked(mark) = punch else return piano.note_name(note)
  "{piano.note_name(note)}/{mark.touch}/{pedal_word(mark.pedal)}"
}

pub table pedal_word(pedal: SoftPedal) -> Str {
  :down => "soft"
  :up   => "full"
}

fn column_names() -> Text {
  claim lists(result, []) and has_no_roll(result)

  proof text_facts.only_word(columns[3])
  row(columns[0], columns[1], columns[2], columns[3])
}

fn row_for(thing: Thing) -> Text {
  claim lists(result, [thing]) and has_no_roll(result)

  (from, to) = (piano.string_name(thing.first), piano.string_name(thing.last))
  spec number = signed_decimal(thing.distance)
  proof piano.string_reads_back(thing.first)
  proof piano.string_reads_back(thing.last)
  proof text_facts.only_word("cm")
  proof text_facts.first_word(number, 1, "cm")
  prove notation.kind_spelled(thing.kind.label) == thing.kind by { cases thing.kind }
  prove object_in([thing.kind.label.bytes, from.bytes, to.bytes, number, "cm".bytes]) == thing
  row(thing.kind.label, from, to, "{thing.distance} cm")
}

fn row(kind: Str, from: Str, to: Str, distance: Str) -> Text {
  proved require is_word(kind) and is_word(from) and is_word(to)
  proved require kind.size < 8 and from.size < 8 and to.size < 8
  proved require is_one_line(distance) and distance.size > 0 and distance[distance.size - 1] > ' '
  claim is_line_of(result, [kind.bytes, from.bytes, to.bytes] + distance.word_list())
  claim result[0] == kind[0]

  spec last_two = to.bytes.pad_end(8, ' ') + distance
  spec last_three = from.bytes.pad_end(8, ' ') + last_two
  spec line = kind.bytes.pad_end(8, ' ') + last_three
  proof text_facts.first_column(to, 8, distance)
  proof text_facts.first_column(from, 8, last_two)
  proof text_facts.first_column(kind, 8, last_three)
  proof text_facts.nothing_to_trim(line)
  proof text_facts.only_line(line)
  "{kind.pad_end(8)}{from.pad_end(8)}{to.pad_end(8)}{distance}\n"
}
