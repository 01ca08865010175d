// Reads a chart's text. Its claims hold it to what notation.stet says that each line means.
import ./chart { Chart, columns, heading, tidy_title }
import ./notation { hole_in, is_allowed, object_in, objects_on }
import ./notation_facts
import ./piano { Note, StringId, Touch }
import ./preparation
import ./roll { Hole, Length, Mark, Punch, Roll, Tempo }
import ./text_facts { is_one_line }
import ./things { Kind, Thing }
import ./unreadable { Problem, Unreadable }

// A line may end in LF, CR or both, as in a browser's text box, which turns them all to LF.
pub fn with_line_feeds(text: Str) -> Text {
  claim not result.has('\r')
  claim if not text.has('\r') { result == text }

  text.replace("\r\n", "\n").replace("\r", "\n")
}

// A chart is read whole or not at all, so no object is ever dropped or nudged to make it fit.
pub fn parse(written: Str) -> Chart fails Unreadable {
  spec lines = with_line_feeds(written).lines()
  spec listed = lines.flat_map(line => objects_on(line))
  claim never panics
  claim if succeeds {
    result.preparation.things == listed and notation.describe(lines, result.roll)
  }

  claim succeeds
    == (not written.is_blank()
      and (every line in lines { is_allowed(line) })
      and (every line in lines { notation.step_on(line) <= notation.length_of(lines) })
      and listed.size <= preparation.max_things
      and preparation.are_apart(listed))

  if written.is_blank() { fail Unreadable.blank }
  text = with_line_feeds(written)
  length = length_in(text.lines())
  var chart = Chart { roll: Roll(length) }
  for index, line in text.lines() {
    invariant chart.preparation.things == lines[..index].flat_map(done => objects_on(done))
    invariant every done in lines[..index] { is_allowed(done) and notation.step_on(done) <= length }
    invariant chart.roll.length() == length
      and chart.roll.tempo == notation.tempo_of(lines[..index])
    invariant every hole: Hole {
      chart.roll.punch_at(hole) == notation.punch_of(lines[..index], hole)
    }

    prove listed
      == chart.preparation.things
        + objects_on(line)
        + lines[index + 1..].flat_map(later => objects_on(later))
    add_line(edit chart, line) catch problem { fail Unreadable.line(index + 1, problem) }
  }

  chart
}

// The length may stand after the steps, so it's found first. If it's bad, every step is let in, so
// that the chart is refused at the length's own line.
fn length_in(lines: [Str]) -> Length {
  claim if every line in lines { is_allowed(line) } { result == notation.length_of(lines) }

  var length: Length = roll.usual_length
  for index, line in lines {
    invariant if every done in lines { is_allowed(done) } {
      length == notation.length_of(lines[..index])
    }

    proof notation_facts.is_not_a_row(line.trim())
    if line.trim().strip_prefix("Length:") is some(number) {
      length = roll.parse_length(number) else roll.max_length
    }
  }

  length
}

spec fn or_earlier(punches: [Punch], earlier: Roll, hole: Hole) -> Punch? {
  if punches.size > 0 { punches.last() } else { earlier.punch_at(hole) }
}

fn add_line(edit chart: Chart, typed: Str) fails Problem {
  // Otherwise a title could swallow the rows after it.
  proved require is_one_line(typed)

  spec wanted = old chart.preparation.things + objects_on(typed)
  claim if succeeds { chart.preparation.things == wanted }
  claim chart.roll.length() == old chart.roll.length()
  claim if succeeds {
    chart.roll.tempo == (notation.tempos_on(typed).last() else old chart.roll.tempo)
  }

  claim if succeeds {
    every hole: Hole {
      chart.roll.punch_at(hole)
        == or_earlier(notation.punches_on(typed, hole), old chart.roll, hole)
    }
  }

  claim succeeds
    == (is_allowed(typed)
      and notation.step_on(typed) <= old chart.roll.length()
      and wanted.size <= preparation.max_things
      and preparation.are_apart(wanted))

  line = typed.trim()
  proof notation_facts.is_not_a_row(line)
  words = line.words().list()
  if words.is_empty() or line == heading or words == columns { return }
  if line.strip_prefix("Title:") is some(title) {
    chart.title = tidy_title(title)
  } else if line.strip_prefix("Tempo:") is some(tempo) {
    chart.roll.tempo = parse_tempo(tempo) else fail Problem.not_a_tempo
  } else if line.strip_prefix("Length:") is some(length) {
    if roll.parse_length(length) is none { fail Problem.not_a_length }
  } else if line.strip_prefix("Step ") is some(step) {
    punch_step(edit chart.roll, step)
  } else {
    thing = parse_thing(words)
    chart.preparation.place(thing) catch refusal { fail Problem.refused(refusal) }
  }
}

fn parse_thing(words: [Str]) -> Thing fails Problem {
  spec meant = object_in(words)
  claim if succeeds { meant == result } else { meant is none }

  [name, from, to, number, "cm"] = words else fail Problem.not_a_row
  kind = Kind.from_name(name.lower_ascii()) else fail Problem.unknown_object(name)
  (first, last) = (parse_string(from), parse_string(to))
  distance = number.to_int() else fail Problem.not_a_row
  if last < first { fail Problem.backward }
  if last - first >= things.max_width { fail Problem.too_wide }
  farthest = things.farthest(last)
  if not (things.nearest <= distance <= farthest) { fail Problem.off_the_string(farthest) }
  Thing { kind, first, last, distance }
}

fn parse_string(name: Str) -> StringId fails Problem {
  piano.string_named(name) else fail Problem.unknown_string(name)
}

fn parse_tempo(text: Str) -> Tempo? {
  claim (result is not none) == notation.is_tempo(text)

  Tempo.of(try text.trim().to_int())
}

// Reads a step's number and its holes, as in "3: C4/85/soft G4".
fn punch_step(edit punched: Roll, text: Str) fails Problem {
  claim succeeds == (notation.is_step(text) and notation.step_number(text) <= old punched.length())
  claim punched.length() == old punched.length() and punched.tempo == old punched.tempo
  claim if succeeds {
    every hole: Hole {
      punched.punch_at(hole) == or_earlier(notation.step_punches(text, hole), old punched, hole)
    }
  }

  (digits, some(holes)) = text.cut(':') else fail Problem.not_a_step
  number = digits.parse_digits(10) else fail Problem.not_a_step
  if number < 1 { fail Problem.not_a_step }
  if number > punched.length() { fail Problem.past_the_end(punched.length()) }
  words = holes.words().list()
  for done, word in words {
    invariant every earlier in words[..done] { hole_in(earlier) is not none }
    invariant every hole: Hole {
      named = words[..done].flat_map(earlier => notation.punches_in(earlier, hole.note))
      punched.punch_at(hole)
        == or_earlier(if hole.step + 1 == number { named } else { [] }, old punched, hole)
    }

    (note, punch) = parse_hole(word)
    punched.punch(Hole { step: number - 1, note }, punch)
  }
}

fn parse_hole(word: Str) -> (Note, Punch) fails Problem {
  spec meant = hole_in(word)
  claim if succeeds {
    meant is some(named) and named.0 == result.0 and named.1 == result.1
  } else {
    meant is none
  }

  (name, rest) = word.cut('/')
  note = piano.note_named(name) else fail Problem.not_a_step
  written = rest else return (note, :plain)
  mark = parse_mark(written) else fail Problem.not_a_mark(word)
  (note, :marked(mark))
}

fn parse_mark(text: Str) -> Mark? {
  claim result == notation.mark_in(text)

  (number, some(name)) = text.cut('/') else return none
  touch = try Touch.of(try number.parse_digits(10))
  if name.equals_no_case_ascii("soft") { return Mark { touch, pedal: :down } }
  if name.equals_no_case_ascii("full") { return Mark { touch, pedal: :up } }
  none
}
