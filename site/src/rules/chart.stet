// The chart that records a setup. Its text has the same columns as the printed sheet, so a chart
// that exists only on paper can be typed back in.
import ./notation { hole_in, is_allowed, object_in, objects_on }
import ./notation_facts { has_no_roll, is_line_of, lists }
import ./piano { Note, SoftPedal, StringId, Touch }
import ./preparation { Preparation, Refusal }
import ./roll { Hole, Length, Mark, Punch, Roll, Step, Tempo }
import ./text_facts { is_one_line, is_word }
import ./things { Kind, Thing }

const heading = "Things in the Piano"
const columns = ["Object", "From", "To", "Distance"]

pub data Chart {
  title: Text = "Untitled",
  preparation: Preparation = Preparation(),
  roll: Roll = Roll(),
}

pub type Problem =
  | not_a_row
  | unknown_object(Text)
  | unknown_string(Text)
  | backward
  | too_wide
  | off_the_string(farthest: Int)
  | refused(Refusal)
  | not_a_tempo
  | not_a_length
  | not_a_step
  | past_the_end(length: Int)
  | not_a_mark(Text)

pub type Unreadable = blank | line(number: Int, problem: Problem)

// A title is one line, with single spaces.
pub fn tidy_title(typed: Str) -> Text {
  claim is_one_line(result)

  if typed.is_blank() { "Untitled" } else { typed.words().list().join(" ") }
}

// Whatever its title and its roll, a chart that's written is never refused, and gives back every
// object with its kind, strings and position.
pub proof fn every_object_is_restored(chart: Chart) {
  claim parse(write(chart)).preparation.things == chart.preparation.things
}

// It gives back the whole roll too: its length, its tempo, and every hole with its marks.
pub proof fn the_whole_roll_is_restored(chart: Chart) {
  spec loaded = parse(write(chart)).roll
  claim loaded.length() == chart.roll.length() and loaded.tempo == chart.roll.tempo
  claim every hole: Hole { loaded.punch_at(hole) == chart.roll.punch_at(hole) }
}

pub fn write(chart: Chart) -> Text {
  claim result.starts_with(heading) and lists(result, chart.preparation.things)
  claim notation.describe(result.bytes.line_list(), chart.roll)
  claim never panics

  title = tidy_title(chart.title)
  var text = "{heading}\nTitle: {title}\n\n"
  proof notation_facts.top_lists_nothing(title)

  names = column_names()
  proof notation_facts.lists_add_up(text, [], names, [])
  text.add(names)

  for done, thing in chart.preparation.things {
    // The text so far is itself a chart, of the objects that are done.
    invariant lists(text, chart.preparation.things[..done]) and has_no_roll(text)

    next = row_for(thing)
    proof notation_facts.lists_add_up(text, chart.preparation.things[..done], next, [thing])
    text.add(next)
  }

  ending = roll_text(chart.roll)
  proof notation_facts.lists_add_up(text, chart.preparation.things, ending, [])
  proof notation_facts.roll_may_follow(text.bytes.line_list(), ending.bytes.line_list(), chart.roll)
  text + ending
}

pub fn roll_text(punched: Roll) -> Text {
  claim lists(result, []) and notation.describe(result.bytes.line_list(), punched)

  if punched == Roll() { return "" }
  var text = "\nTempo: {punched.tempo}\nLength: {punched.length()}\n"
  proof notation_facts.settings_read_back(punched.tempo, punched.length())
  for step in 0..punched.length() {
    invariant lists(text, [])
    invariant notation.tempo_of(text.bytes.line_list()) == punched.tempo
    invariant notation.length_of(text.bytes.line_list()) == punched.length()
    invariant every line in text.bytes.line_list() { notation.step_on(line) <= step }
    invariant every hole: Hole {
      notation.punch_of(text.bytes.line_list(), hole)
        == if hole.step < step { punched.punch_at(hole) } else { none }
    }

    next = step_text(punched, step)
    proof notation_facts.lists_add_up(text, [], next, [])
    text.add(next)
  }

  text
}

fn step_text(punched: Roll, step: Step) -> Text {
  spec lines = result.bytes.line_list()
  claim lists(result, [])
  claim every line in lines { notation.step_on(line) == step + 1 }
  claim lines.flat_map(line => notation.tempos_on(line)) == []
  claim lines.flat_map(line => notation.lengths_on(line)) == []
  claim every hole: Hole {
    notation.punch_of(lines, hole) == if hole.step == step { punched.punch_at(hole) } else { none }
  }

  var words = List<Text>()
  for note in 0..piano.note_count {
    invariant every word in words { is_word(word) and hole_in(word) is not none }
    invariant every other: Note {
      words.flat_map(word => notation.punches_in(word, other)).last()
        == if other < note { punched.punch_at(Hole { step, note: other }) } else { none }
    }

    if punched.punch_at(Hole { step, note }) is some(punch) { words.push(hole_text(note, punch)) }
  }

  if words.is_empty() { return "" }
  proof notation_facts.step_reads_back(step + 1, words)
  "Step {step + 1}: {words.join(" ")}\n"
}

fn hole_text(note: Note, punch: Punch) -> Text {
  claim is_word(result) and hole_in(result) is some(named) and named.0 == note and named.1 == punch

  proof piano.note_reads_back(note)
  :marked(mark) = punch else return piano.note_name(note)
  "{piano.note_name(note)}/{mark.touch}/{pedal_word(mark.pedal)}"
}

pub table pedal_word(pedal: SoftPedal) -> Str {
  :down => "soft"
  :up   => "full"
}

fn column_names() -> Text {
  claim lists(result, []) and has_no_roll(result)

  proof text_facts.only_word(columns[3])
  row(columns[0], columns[1], columns[2], columns[3])
}

fn row_for(thing: Thing) -> Text {
  claim lists(result, [thing]) and has_no_roll(result)

  (from, to) = (piano.string_name(thing.first), piano.string_name(thing.last))
  spec number = signed_decimal(thing.distance)
  proof piano.string_reads_back(thing.first)
  proof piano.string_reads_back(thing.last)
  proof text_facts.only_word("cm")
  proof text_facts.first_word(number, 1, "cm")
  prove notation.kind_spelled(thing.kind.label) == thing.kind by { cases thing.kind }
  prove object_in([thing.kind.label.bytes, from.bytes, to.bytes, number, "cm".bytes]) == thing
  row(thing.kind.label, from, to, "{thing.distance} cm")
}

fn row(kind: Str, from: Str, to: Str, distance: Str) -> Text {
  proved require is_word(kind) and is_word(from) and is_word(to)
  proved require kind.size < 8 and from.size < 8 and to.size < 8
  proved require is_one_line(distance) and distance.size > 0 and distance[distance.size - 1] > ' '
  claim is_line_of(result, [kind.bytes, from.bytes, to.bytes] + distance.word_list())
  claim result[0] == kind[0]

  spec last_two = to.bytes.pad_end(8, ' ') + distance
  spec last_three = from.bytes.pad_end(8, ' ') + last_two
  spec line = kind.bytes.pad_end(8, ' ') + last_three
  proof text_facts.first_column(to, 8, distance)
  proof text_facts.first_column(from, 8, last_two)
  proof text_facts.first_column(kind, 8, last_three)
  proof text_facts.nothing_to_trim(line)
  proof text_facts.only_line(line)
  "{kind.pad_end(8)}{from.pad_end(8)}{to.pad_end(8)}{distance}\n"
}

// A line may end in LF, CR or both, as in a browser's text box, which turns them all to LF.
pub fn with_line_feeds(text: Str) -> Text {
  claim not result.has('\r')
  claim if not text.has('\r') { result == text }

  text.replace("\r\n", "\n").replace("\r", "\n")
}

// A chart is read whole or not at all, so no object is ever dropped or nudged to make it fit.
pub fn parse(written: Str) -> Chart fails Unreadable {
  spec lines = with_line_feeds(written).lines()
  spec listed = lines.flat_map(line => objects_on(line))
  claim never panics
  claim if succeeds {
    result.preparation.things == listed and notation.describe(lines, result.roll)
  }

  claim succeeds
    == (not written.is_blank()
      and (every line in lines { is_allowed(line) })
      and (every line in lines { notation.step_on(line) <= notation.length_of(lines) })
      and listed.size <= preparation.max_things
      and preparation.are_apart(listed))

  if written.is_blank() { fail Unreadable.blank }
  text = with_line_feeds(written)
  length = length_in(text.lines())
  var chart = Chart { roll: Roll(length) }
  for index, line in text.lines() {
    invariant chart.preparation.things == lines[..index].flat_map(done => objects_on(done))
    invariant every done in lines[..index] { is_allowed(done) and notation.step_on(done) <= length }
    invariant chart.roll.length() == length
      and chart.roll.tempo == notation.tempo_of(lines[..index])
    invariant every hole: Hole {
      chart.roll.punch_at(hole) == notation.punch_of(lines[..index], hole)
    }

    prove listed
      == chart.preparation.things
        + objects_on(line)
        + lines[index + 1..].flat_map(later => objects_on(later))
    chart.add_line(line) catch problem { fail Unreadable.line(index + 1, problem) }
  }

  chart
}

// The length may stand after the steps, so it's found first. If it's bad, every step is let in, so
// that the chart is refused at the length's own line.
fn length_in(lines: [Str]) -> Length {
  claim if every line in lines { is_allowed(line) } { result == notation.length_of(lines) }

  var length: Length = roll.usual_length
  for index, line in lines {
    invariant if every done in lines { is_allowed(done) } {
      length == notation.length_of(lines[..index])
    }

    proof notation_facts.is_not_a_row(line.trim())
    if line.trim().strip_prefix("Length:") is some(number) {
      length = parse_length(number) else roll.max_length
    }
  }

  length
}

spec fn or_earlier(punches: [Punch], earlier: Roll, hole: Hole) -> Punch? {
  if punches.size > 0 { punches.last() } else { earlier.punch_at(hole) }
}

fn Chart.add_line(edit self, typed: Str) fails Problem {
  // Otherwise a title could swallow the rows after it.
  proved require is_one_line(typed)

  spec wanted = old @preparation.things + objects_on(typed)
  claim if succeeds { @preparation.things == wanted }
  claim @roll.length() == old @roll.length()
  claim if succeeds {
    @roll.tempo == (notation.tempos_on(typed).last() else old @roll.tempo)
  }

  claim if succeeds {
    every hole: Hole {
      @roll.punch_at(hole) == or_earlier(notation.punches_on(typed, hole), old @roll, hole)
    }
  }

  claim succeeds
    == (is_allowed(typed)
      and notation.step_on(typed) <= old @roll.length()
      and wanted.size <= preparation.max_things
      and preparation.are_apart(wanted))

  line = typed.trim()
  proof notation_facts.is_not_a_row(line)
  words = line.words().list()
  if words.is_empty() or line == heading or words == columns { return }
  if line.strip_prefix("Title:") is some(title) {
    @title = tidy_title(title)
  } else if line.strip_prefix("Tempo:") is some(tempo) {
    @roll.tempo = parse_tempo(tempo) else fail Problem.not_a_tempo
  } else if line.strip_prefix("Length:") is some(length) {
    if parse_length(length) is none { fail Problem.not_a_length }
  } else if line.strip_prefix("Step ") is some(step) {
    punch_step(edit @roll, step)
  } else {
    thing = parse_thing(words)
    @preparation.place(thing) catch refusal { fail Problem.refused(refusal) }
  }
}

fn parse_thing(words: [Str]) -> Thing fails Problem {
  spec meant = object_in(words)
  claim if succeeds { meant == result } else { meant is none }

  [name, from, to, number, "cm"] = words else fail Problem.not_a_row
  kind = Kind.from_name(name.lower_ascii()) else fail Problem.unknown_object(name)
  (first, last) = (parse_string(from), parse_string(to))
  distance = number.to_int() else fail Problem.not_a_row
  if last < first { fail Problem.backward }
  if last - first >= things.max_width { fail Problem.too_wide }
  farthest = things.farthest(last)
  if not (things.nearest <= distance <= farthest) { fail Problem.off_the_string(farthest) }
  Thing { kind, first, last, distance }
}

fn parse_string(name: Str) -> StringId fails Problem {
  piano.string_named(name) else fail Problem.unknown_string(name)
}

fn parse_tempo(text: Str) -> Tempo? {
  claim (result is not none) == notation.is_tempo(text)

  Tempo.of(try text.trim().to_int())
}

pub fn parse_length(text: Str) -> Length? { Length.of(try text.trim().to_int()) }

// Reads a step's number and its holes, as in "3: C4/85/soft G4".
fn punch_step(edit punched: Roll, text: Str) fails Problem {
  claim succeeds == (notation.is_step(text) and notation.step_number(text) <= old punched.length())
  claim punched.length() == old punched.length() and punched.tempo == old punched.tempo
  claim if succeeds {
    every hole: Hole {
      punched.punch_at(hole) == or_earlier(notation.step_punches(text, hole), old punched, hole)
    }
  }

  (digits, some(holes)) = text.cut(':') else fail Problem.not_a_step
  number = digits.parse_digits(10) else fail Problem.not_a_step
  if number < 1 { fail Problem.not_a_step }
  if number > punched.length() { fail Problem.past_the_end(punched.length()) }
  words = holes.words().list()
  for done, word in words {
    invariant every earlier in words[..done] { hole_in(earlier) is not none }
    invariant every hole: Hole {
      named = words[..done].flat_map(earlier => notation.punches_in(earlier, hole.note))
      punched.punch_at(hole)
        == or_earlier(if hole.step + 1 == number { named } else { [] }, old punched, hole)
    }

    (note, punch) = parse_hole(word)
    punched.punch(Hole { step: number - 1, note }, punch)
  }
}

fn parse_hole(word: Str) -> (Note, Punch) fails Problem {
  spec meant = hole_in(word)
  claim if succeeds {
    meant is some(named) and named.0 == result.0 and named.1 == result.1
  } else {
    meant is none
  }

  (name, rest) = word.cut('/')
  note = piano.note_named(name) else fail Problem.not_a_step
  written = rest else return (note, :plain)
  mark = parse_mark(written) else fail Problem.not_a_mark(word)
  (note, :marked(mark))
}

fn parse_mark(text: Str) -> Mark? {
  claim result == notation.mark_in(text)

  (number, some(name)) = text.cut('/') else return none
  touch = try Touch.of(try number.parse_digits(10))
  if name.equals_no_case_ascii("soft") { return Mark { touch, pedal: :down } }
  if name.equals_no_case_ascii("full") { return Mark { touch, pedal: :up } }
  none
}

pub fn Unreadable.reason(self) -> Text {
  match self {
    :blank => "That chart is blank."
    :line(number, problem) => "Line {number}: {problem.reason()}"
  }
}

pub fn Problem.reason(self) -> Text {
  match self {
    :not_a_row => "A row should look like “Bolt C4.1 C4.3 40 cm”."
    :unknown_object(name) => "“{name}” isn't a bolt, rubber or paper."
    :unknown_string(name) => "There's no string “{name}”. They run from C3.1 to C5.3."
    :backward => "The lower string comes first."
    :too_wide => "No object reaches across more than {things.max_width} strings."
    :off_the_string(farthest) => "Those strings have room from {things.nearest} to {farthest} cm."
    :refused(refusal) => refusal.reason()
    :not_a_tempo => "The tempo should be from {roll.slowest} to {roll.fastest}."
    :not_a_length => "The length should be from 1 to {roll.max_length} steps."
    :not_a_step => "A step should look like “Step 3: C4 G4”."
    :not_a_mark(word) => "“{word}” should look like “C4/85/soft” or “C4/85/full”, with a touch from {piano.softest} to {piano.hardest}."
    :past_the_end(length) => "That's past the roll's end, since its length is {length}."
  }
}
