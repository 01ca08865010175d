// What a chart's text means. Only claims use this, to judge the code that writes and reads charts.
import ./piano
import ./text_facts { is_one_line, is_word }
import ./things { Kind, Thing }

pub spec fn kind_spelled(name: [u8]) -> Kind? {
  if name.equals_no_case_ascii("bolt") { return Kind.bolt }
  if name.equals_no_case_ascii("rubber") { return Kind.rubber }
  if name.equals_no_case_ascii("paper") { return Kind.paper }
  none
}

// The object that's meant by words such as "Bolt C4.1 C4.3 40 cm", if there can be such an object.
pub spec fn object_in(words: [[u8]]) -> Thing? {
  if words.size != 5 or words[4] != "cm" { return none }
  kind = try kind_spelled(words[0])
  first = try piano.string_spelled(words[1])
  last = try piano.string_spelled(words[2])
  distance = try parsed_int(words[3])
  if not (first <= last < first + things.max_width) { return none }
  if not (things.nearest <= distance <= things.farthest(last)) { return none }
  Thing { kind, first, last, distance }
}

pub spec fn objects_on(line: [u8]) -> [Thing] {
  if object_in(line.trim().word_list()) is some(thing) { [thing] } else { [] }
}

// Whether a chart may have this line.
pub spec fn is_allowed(line: [u8]) -> Bool {
  trimmed = line.trim()
  trimmed == ""
    or trimmed == "Things in the Piano"
    or trimmed.starts_with("Title:")
    or trimmed.word_list() == ["Object", "From", "To", "Distance"]
    or object_in(trimmed.word_list()) is not none
    or (trimmed.starts_with("Tempo:") and is_tempo(trimmed[6..]))
    or (trimmed.starts_with("Step ") and is_step(trimmed[5..]))
}

pub spec fn is_tempo(text: [u8]) -> Bool {
  parsed_int(text.trim()) is some(tempo) and 40 <= tempo <= 220
}

pub spec fn is_step(text: [u8]) -> Bool {
  (number, some(names)) = text.cut(':') else return false
  step = number.parse_digits(10) else return false
  1 <= step <= 16 and every name in names.word_list() { piano.note_spelled(name) is not none }
}

// No title, tempo or step is ever taken for an object's row.
pub proof fn is_not_a_row(text: [u8]) {
  claim if text.size > 0 and text[0] is 'T' | 'S' { object_in(text.word_list()) is none }
}

// The text is whole lines that a chart may have, and its rows are just these objects, in order.
pub spec fn lists(text: [u8], objects: [Thing]) -> Bool {
  (text.size == 0 or text[text.size - 1] == '\n')
    and (every line in text.line_list() { is_allowed(line) })
    and text.line_list().flat_map(line => objects_on(line)) == objects
}

// The text is one line, with its line break, that has just these words and no margins.
pub spec fn is_line_of(text: [u8], words: [[u8]]) -> Bool {
  if text.size == 0 or text[text.size - 1] != '\n' { return false }
  line = text[..text.size - 1]
  text.line_list() == [line] and line.trim() == line and line.word_list() == words
}

pub proof fn lists_add_up(a: [u8], in_a: [Thing], b: [u8], in_b: [Thing]) {
  require lists(a, in_a), lists(b, in_b)
  claim lists(a + b, in_a + in_b)
}

// No title can pass for a row, or make the chart unreadable.
pub proof fn top_lists_nothing(title: [u8]) {
  require is_one_line(title)
  claim lists("Things in the Piano\nTitle: ".bytes + title + "\n\n", [])

  heading = "Things in the Piano".bytes
  line = "Title: ".bytes + title
  prove lists(line + "\n", []) by {
    text_facts.only_line(line)
    is_not_a_row(line.trim())
  }

  lists_add_up(heading + "\n", [], line + "\n", [])
  lists_add_up(heading + "\n" + line + "\n", [], "\n", [])
}

pub proof fn tempo_lists_nothing(tempo: Int) {
  require 40 <= tempo <= 220

  spec number = signed_decimal(tempo)
  claim lists("\nTempo: ".bytes + number + "\n", [])

  line = "Tempo: ".bytes + number
  prove is_word(number)
  prove line[6..].trim() == number
  text_facts.only_line(line)
  text_facts.nothing_to_trim(line)
  is_not_a_row(line)
  lists_add_up("\n", [], line + "\n", [])
}

pub proof fn step_lists_nothing(step: Int, names: [[u8]]) {
  require 1 <= step <= 16, names.size > 0
  require every name in names { is_word(name) and piano.note_spelled(name) is not none }

  spec number = signed_decimal(step)
  spec line = "Step ".bytes + number + ": " + names.join(" ")
  claim lists(line + "\n", [])

  text_facts.joined_words_read_back(names)
  text_facts.spaces_are_skipped(1, names.join(" "))
  prove is_word(number) and not number.has(':')
  prove line[5..] == number + [':'] + (" ".bytes + names.join(" "))
  prove line[5..].cut(':') == (number, some(" ".bytes + names.join(" ")))
  prove is_step(line[5..])
  text_facts.only_line(line)
  text_facts.nothing_to_trim(line)
  is_not_a_row(line)
}
