// What a chart's text means. Only claims use this, to judge the code that writes and reads charts.
import ./piano
import ./roll { Hole, Mark, Punch, Roll }
import ./text_facts { is_one_line, is_word }
import ./things { Kind, Thing }

pub spec fn kind_spelled(name: [u8]) -> Kind? {
  if name.equals_no_case_ascii("bolt") { return Kind.bolt }
  if name.equals_no_case_ascii("rubber") { return Kind.rubber }
  if name.equals_no_case_ascii("paper") { return Kind.paper }
  none
}

// The object that's meant by words such as "Bolt C4.1 C4.3 40 cm", if there can be such an object.
pub spec fn object_in(words: [[u8]]) -> Thing? {
  if words.size != 5 or words[4] != "cm" { return none }
  kind = try kind_spelled(words[0])
  first = try piano.string_spelled(words[1])
  last = try piano.string_spelled(words[2])
  distance = try parsed_int(words[3])
  if not (first <= last < first + things.max_width) { return none }
  if not (things.nearest <= distance <= things.farthest(last)) { return none }
  Thing { kind, first, last, distance }
}

pub spec fn objects_on(line: [u8]) -> [Thing] {
  if object_in(line.trim().word_list()) is some(thing) { [thing] } else { [] }
}

// Whether a chart may have this line.
pub spec fn is_allowed(line: [u8]) -> Bool {
  trimmed = line.trim()
  trimmed == ""
    or trimmed == "Things in the Piano"
    or trimmed.starts_with("Title:")
    or trimmed.word_list() == ["Object", "From", "To", "Distance"]
    or object_in(trimmed.word_list()) is not none
    or (trimmed.starts_with("Tempo:") and is_tempo(trimmed[6..]))
    or (trimmed.starts_with("Length:") and is_length(trimmed[7..]))
    or (trimmed.starts_with("Step ") and is_step(trimmed[5..]))
}

pub spec fn is_tempo(text: [u8]) -> Bool {
  parsed_int(text.trim()) is some(tempo) and 40 <= tempo <= 220
}

pub spec fn is_length(text: [u8]) -> Bool {
  parsed_int(text.trim()) is some(length) and 1 <= length <= 256
}

pub spec fn is_step(text: [u8]) -> Bool {
  (number, some(words)) = text.cut(':') else return false
  step = number.parse_digits(10) else return false
  1 <= step <= 256 and every word in words.word_list() { hole_in(word) is not none }
}

// The note and the kind of hole that are meant by a word such as "C4" or "C4/85/soft".
pub spec fn hole_in(word: [u8]) -> (Int, Punch)? {
  (name, rest) = word.cut('/')
  note = try piano.note_spelled(name)
  written = rest else return (note, Punch.plain)
  (note, Punch.marked(try mark_in(written)))
}

pub spec fn mark_in(text: [u8]) -> Mark? {
  (number, some(pedal)) = text.cut('/') else return none
  touch = try number.parse_digits(10)
  if not (10 <= touch <= 100) { return none }
  if pedal.equals_no_case_ascii("soft") { return Mark { touch, pedal: :down } }
  if pedal.equals_no_case_ascii("full") { return Mark { touch, pedal: :up } }
  none
}

pub spec fn tempos_on(line: [u8]) -> [Int] {
  trimmed = line.trim()
  if trimmed.starts_with("Tempo:") and parsed_int(trimmed[6..].trim()) is some(tempo) {
    [tempo]
  } else {
    []
  }
}

pub spec fn lengths_on(line: [u8]) -> [Int] {
  trimmed = line.trim()
  if trimmed.starts_with("Length:") and parsed_int(trimmed[7..].trim()) is some(length) {
    [length]
  } else {
    []
  }
}

// These two take what follows "Step ".
pub spec fn step_number(text: [u8]) -> Int { text.cut(':').0.parse_digits(10) else 0 }

pub spec fn step_punches(text: [u8], hole: Hole) -> [Punch] {
  if step_number(text) != hole.step + 1 { return [] }
  words = text.cut(':').1 else return []
  words.word_list().flat_map(word => punches_in(word, hole.note))
}

pub spec fn punches_in(word: [u8], note: Int) -> [Punch] {
  if hole_in(word) is some(named) and named.0 == note { [named.1] } else { [] }
}

// This is 0 for a line that isn't a step.
pub spec fn step_on(line: [u8]) -> Int {
  if line.trim().starts_with("Step ") { step_number(line.trim()[5..]) } else { 0 }
}

pub spec fn punches_on(line: [u8], hole: Hole) -> [Punch] {
  if line.trim().starts_with("Step ") { step_punches(line.trim()[5..], hole) } else { [] }
}

// Wherever a chart says something twice, the last counts.
pub spec fn tempo_of(lines: [[u8]]) -> Int {
  lines.flat_map(line => tempos_on(line)).last() else 120
}

pub spec fn length_of(lines: [[u8]]) -> Int {
  lines.flat_map(line => lengths_on(line)).last() else 16
}

pub spec fn punch_of(lines: [[u8]], hole: Hole) -> Punch? {
  lines.flat_map(line => punches_on(line, hole)).last()
}

// The lines give just this roll, and name no step past its end.
pub spec fn describe(lines: [[u8]], punched: Roll) -> Bool {
  tempo_of(lines) == punched.tempo
    and length_of(lines) == punched.length()
    and (every line in lines { step_on(line) <= punched.length() })
    and every hole: Hole { punch_of(lines, hole) == punched.punch_at(hole) }
}

pub spec fn is_about_the_roll(line: [u8]) -> Bool {
  line.trim().starts_with("Tempo:")
    or line.trim().starts_with("Length:")
    or line.trim().starts_with("Step ")
}

pub spec fn has_no_roll(text: [u8]) -> Bool {
  every line in text.line_list() { not is_about_the_roll(line) }
}

// No title, tempo, length or step is ever taken for an object's row, or for the columns' names.
pub proof fn is_not_a_row(text: [u8]) {
  claim if text.size > 0 and text[0] is 'T' | 'L' | 'S' {
    object_in(text.word_list()) is none and text.word_list() != ["Object", "From", "To", "Distance"]
  }
}

// The text is whole lines that a chart may have, and its rows are just these objects, in order.
pub spec fn lists(text: [u8], objects: [Thing]) -> Bool {
  (text.size == 0 or text[text.size - 1] == '\n')
    and not text.has('\r')
    and (every line in text.line_list() { is_allowed(line) })
    and text.line_list().flat_map(line => objects_on(line)) == objects
}

// The text is one line, with its line break, that has just these words and no margins.
pub spec fn is_line_of(text: [u8], words: [[u8]]) -> Bool {
  if text.size == 0 or text[text.size - 1] != '\n' or text.has('\r') { return false }
  line = text[..text.size - 1]
  text.line_list() == [line] and line.trim() == line and line.word_list() == words
}

pub proof fn lists_add_up(a: [u8], in_a: [Thing], b: [u8], in_b: [Thing]) {
  require lists(a, in_a), lists(b, in_b)
  claim lists(a + b, in_a + in_b)
  claim (a + b).line_list() == a.line_list() + b.line_list()
  claim if has_no_roll(a) and has_no_roll(b) { has_no_roll(a + b) }
}

// The title and the objects don't change what the roll's lines mean.
pub proof fn roll_may_follow(top: [[u8]], lines: [[u8]], punched: Roll) {
  require describe(lines, punched), every line in top { not is_about_the_roll(line) }
  claim describe(top + lines, punched)
}

// No title can pass for a row, or make the chart unreadable.
pub proof fn top_lists_nothing(title: [u8]) {
  require is_one_line(title)

  spec top = "Things in the Piano\nTitle: ".bytes + title + "\n\n"
  claim lists(top, []) and has_no_roll(top)

  heading = "Things in the Piano".bytes
  line = "Title: ".bytes + title
  prove lists(line + "\n", []) and has_no_roll(line + "\n") by {
    text_facts.only_line(line)
    is_not_a_row(line.trim())
  }

  prove has_no_roll(heading + "\n") and has_no_roll("\n")
  lists_add_up(heading + "\n", [], line + "\n", [])
  lists_add_up(heading + "\n" + line + "\n", [], "\n", [])
}

pub proof fn tempo_reads_back(tempo: Int) {
  require 40 <= tempo <= 220

  spec number = signed_decimal(tempo)
  spec line = "Tempo: ".bytes + number
  claim lists(line + "\n", []) and (line + "\n").line_list() == [line]
  claim tempos_on(line) == [tempo]
    and lengths_on(line) == []
    and not line.trim().starts_with("Step ")

  prove line[6..].trim() == number
  text_facts.only_line(line)
  text_facts.nothing_to_trim(line)
  is_not_a_row(line)
}

pub proof fn length_reads_back(length: Int) {
  require 1 <= length <= 256

  spec number = signed_decimal(length)
  spec line = "Length: ".bytes + number
  claim lists(line + "\n", []) and (line + "\n").line_list() == [line]
  claim lengths_on(line) == [length]
    and tempos_on(line) == []
    and not line.trim().starts_with("Step ")

  prove line[7..].trim() == number
  text_facts.only_line(line)
  text_facts.nothing_to_trim(line)
  is_not_a_row(line)
}

pub proof fn settings_read_back(tempo: Int, length: Int) {
  require 40 <= tempo <= 220, 1 <= length <= 256

  spec first = "Tempo: ".bytes + signed_decimal(tempo) + "\n"
  spec second = "Length: ".bytes + signed_decimal(length) + "\n"
  spec text = "\n".bytes + first + second
  claim lists(text, [])
  claim tempo_of(text.line_list()) == tempo and length_of(text.line_list()) == length
  claim every line in text.line_list() { step_on(line) == 0 }
  claim every hole: Hole { punch_of(text.line_list(), hole) is none }

  tempo_reads_back(tempo)
  length_reads_back(length)
  lists_add_up("\n", [], first, [])
  lists_add_up("\n".bytes + first, [], second, [])
}

pub proof fn step_reads_back(step: Int, words: [[u8]]) {
  require 1 <= step <= 256, words.size > 0
  require every word in words { is_word(word) and hole_in(word) is not none }

  spec number = signed_decimal(step)
  spec line = "Step ".bytes + number + ": " + words.join(" ")
  claim lists(line + "\n", []) and (line + "\n").line_list() == [line]
  claim step_on(line) == step and tempos_on(line) == [] and lengths_on(line) == []
  claim every hole: Hole {
    punches_on(line, hole)
      == if hole.step + 1 == step {
        words.flat_map(word => punches_in(word, hole.note))
      } else {
        []
      }
  }

  text_facts.joined_words_read_back(words)
  text_facts.spaces_are_skipped(1, words.join(" "))
  prove is_word(number) and not number.has(':')
  prove line[5..] == number + [':'] + (" ".bytes + words.join(" "))
  prove line[5..].cut(':') == (number, some(" ".bytes + words.join(" ")))
  prove is_step(line[5..])
  text_facts.only_line(line)
  text_facts.nothing_to_trim(line)
  is_not_a_row(line)
}
