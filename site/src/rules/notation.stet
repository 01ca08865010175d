// What a chart's text means. Only claims use this, to judge the code that writes and reads charts.
import ./piano
import ./roll { Hole, Mark, Punch, Roll }
import ./things { Kind, Thing }

pub spec fn kind_spelled(name: [u8]) -> Kind? {
  if name.equals_no_case_ascii("bolt") { return Kind.bolt }
  if name.equals_no_case_ascii("rubber") { return Kind.rubber }
  if name.equals_no_case_ascii("paper") { return Kind.paper }
  none
}

// The object that's meant by words such as "Bolt C4.1 C4.3 40 cm", if there can be such an object.
pub spec fn object_in(words: [[u8]]) -> Thing? {
  if words.size != 5 or words[4] != "cm" { return none }
  kind = try kind_spelled(words[0])
  first = try piano.string_spelled(words[1])
  last = try piano.string_spelled(words[2])
  distance = try parsed_int(words[3])
  if not (first <= last < first + things.max_width) { return none }
  if not (things.nearest <= distance <= things.farthest(last)) { return none }
  Thing { kind, first, last, distance }
}

pub spec fn objects_on(line: [u8]) -> [Thing] {
  if object_in(line.trim().word_list()) is some(thing) { [thing] } else { [] }
}

// Whether a chart may have this line.
pub spec fn is_allowed(line: [u8]) -> Bool {
  trimmed = line.trim()
  trimmed == ""
    or trimmed == "Things in the Piano"
    or trimmed.starts_with("Title:")
    or trimmed.word_list() == ["Object", "From", "To", "Distance"]
    or object_in(trimmed.word_list()) is not none
    or (trimmed.starts_with("Tempo:") and is_tempo(trimmed[6..]))
    or (trimmed.starts_with("Length:") and is_length(trimmed[7..]))
    or (trimmed.starts_with("Step ") and is_step(trimmed[5..]))
}

pub spec fn is_tempo(text: [u8]) -> Bool {
  parsed_int(text.trim()) is some(tempo) and 40 <= tempo <= 220
}

pub spec fn is_length(text: [u8]) -> Bool {
  parsed_int(text.trim()) is some(length) and 1 <= length <= 256
}

pub spec fn is_step(text: [u8]) -> Bool {
  (number, some(words)) = text.cut(':') else return false
  step = number.parse_digits(10) else return false
  1 <= step <= 256 and every word in words.word_list() { hole_in(word) is not none }
}

// The note and the kind of hole that are meant by a word such as "C4" or "C4/85/soft".
pub spec fn hole_in(word: [u8]) -> (Int, Punch)? {
  (name, rest) = word.cut('/')
  note = try piano.note_spelled(name)
  written = rest else return (note, Punch.plain)
  (note, Punch.marked(try mark_in(written)))
}

pub spec fn mark_in(text: [u8]) -> Mark? {
  (number, some(pedal)) = text.cut('/') else return none
  touch = try number.parse_digits(10)
  if not (10 <= touch <= 100) { return none }
  if pedal.equals_no_case_ascii("soft") { return Mark { touch, pedal: :down } }
  if pedal.equals_no_case_ascii("full") { return Mark { touch, pedal: :up } }
  none
}

pub spec fn tempos_on(line: [u8]) -> [Int] {
  trimmed = line.trim()
  if trimmed.starts_with("Tempo:") and parsed_int(trimmed[6..].trim()) is some(tempo) {
    [tempo]
  } else {
    []
  }
}

pub spec fn lengths_on(line: [u8]) -> [Int] {
  trimmed = line.trim()
  if trimmed.starts_with("Length:") and parsed_int(trimmed[7..].trim()) is some(length) {
    [length]
  } else {
    []
  }
}

// These two take what follows "Step ".
pub spec fn step_number(text: [u8]) -> Int { text.cut(':').0.parse_digits(10) else 0 }

pub spec fn step_punches(text: [u8], hole: Hole) -> [Punch] {
  if step_number(text) != hole.step + 1 { return [] }
  words = text.cut(':').1 else return []
  words.word_list().flat_map(word => punches_in(word, hole.note))
}

pub spec fn punches_in(word: [u8], note: Int) -> [Punch] {
  if hole_in(word) is some(named) and named.0 == note { [named.1] } else { [] }
}

// This is 0 for a line that isn't a step.
pub spec fn step_on(line: [u8]) -> Int {
  if line.trim().starts_with("Step ") { step_number(line.trim()[5..]) } else { 0 }
}

pub spec fn punches_on(line: [u8], hole: Hole) -> [Punch] {
  if line.trim().starts_with("Step ") { step_punches(line.trim()[5..], hole) } else { [] }
}

// Wherever a chart says something twice, the last counts.
pub spec fn tempo_of(lines: [[u8]]) -> Int {
  lines.flat_map(line => tempos_on(line)).last() else 120
}

pub spec fn length_of(lines: [[u8]]) -> Int {
  lines.flat_map(line => lengths_on(line)).last() else 16
}

pub spec fn punch_of(lines: [[u8]], hole: Hole) -> Punch? {
  lines.flat_map(line => punches_on(line, hole)).last()
}

// The lines give just this roll, and name no step past its end.
pub spec fn describe(lines: [[u8]], punched: Roll) -> Bool {
  tempo_of(lines) == punched.tempo
    and length_of(lines) == punched.length()
    and (every line in lines { step_on(line) <= punched.length() })
    and every hole: Hole { punch_of(lines, hole) == punched.punch_at(hole) }
}
