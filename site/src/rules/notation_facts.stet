// Facts about a chart's lines, for the proof that it reads back. They add nothing to what
// notation.stet says that a line means.
import ./notation {
  describe, hole_in, is_allowed, is_step, length_of, lengths_on, object_in, objects_on, punch_of,
  punches_in, punches_on, step_on, tempo_of, tempos_on,
}
import ./roll { Hole, Roll }
import ./text_facts { is_one_line, is_word }
import ./things { Thing }

pub spec fn is_about_the_roll(line: [u8]) -> Bool {
  line.trim().starts_with("Tempo:")
    or line.trim().starts_with("Length:")
    or line.trim().starts_with("Step ")
}

pub spec fn has_no_roll(text: [u8]) -> Bool {
  every line in text.line_list() { not is_about_the_roll(line) }
}

// No title, tempo, length or step is ever taken for an object's row, or for the columns' names.
pub proof fn is_not_a_row(text: [u8]) {
  claim if text.size > 0 and text[0] is 'T' | 'L' | 'S' {
    object_in(text.word_list()) is none and text.word_list() != ["Object", "From", "To", "Distance"]
  }
}

// The text is whole lines that a chart may have, and its rows are just these objects, in order.
pub spec fn lists(text: [u8], objects: [Thing]) -> Bool {
  (text.size == 0 or text[text.size - 1] == '\n')
    and not text.has('\r')
    and (every line in text.line_list() { is_allowed(line) })
    and text.line_list().flat_map(line => objects_on(line)) == objects
}

// The text is one line, with its line break, that has just these words and no margins.
pub spec fn is_line_of(text: [u8], words: [[u8]]) -> Bool {
  if text.size == 0 or text[text.size - 1] != '\n' or text.has('\r') { return false }
  line = text[..text.size - 1]
  text.line_list() == [line] and line.trim() == line and line.word_list() == words
}

pub proof fn lists_add_up(a: [u8], in_a: [Thing], b: [u8], in_b: [Thing]) {
  require lists(a, in_a), lists(b, in_b)
  claim lists(a + b, in_a + in_b)
  claim (a + b).line_list() == a.line_list() + b.line_list()
  claim if has_no_roll(a) and has_no_roll(b) { has_no_roll(a + b) }
}

// The title and the objects don't change what the roll's lines mean.
pub proof fn roll_may_follow(top: [[u8]], lines: [[u8]], punched: Roll) {
  require describe(lines, punched), every line in top { not is_about_the_roll(line) }
  claim describe(top + lines, punched)
}

// No title can pass for a row, or make the chart unreadable.
pub proof fn top_lists_nothing(title: [u8]) {
  require is_one_line(title)

  spec top = "Things in the Piano\nTitle: ".bytes + title + "\n\n"
  claim lists(top, []) and has_no_roll(top)

  heading = "Things in the Piano".bytes
  line = "Title: ".bytes + title
  prove lists(line + "\n", []) and has_no_roll(line + "\n") by {
    text_facts.only_line(line)
    is_not_a_row(line.trim())
  }

  prove has_no_roll(heading + "\n") and has_no_roll("\n")
  lists_add_up(heading + "\n", [], line + "\n", [])
  lists_add_up(heading + "\n" + line + "\n", [], "\n", [])
}

pub proof fn tempo_reads_back(tempo: Int) {
  require 40 <= tempo <= 220

  spec number = signed_decimal(tempo)
  spec line = "Tempo: ".bytes + number
  claim lists(line + "\n", []) and (line + "\n").line_list() == [line]
  claim tempos_on(line) == [tempo]
    and lengths_on(line) == []
    and not line.trim().starts_with("Step ")

  prove line[6..].trim() == number
  text_facts.only_line(line)
  text_facts.nothing_to_trim(line)
  is_not_a_row(line)
}

pub proof fn length_reads_back(length: Int) {
  require 1 <= length <= 256

  spec number = signed_decimal(length)
  spec line = "Length: ".bytes + number
  claim lists(line + "\n", []) and (line + "\n").line_list() == [line]
  claim lengths_on(line) == [length]
    and tempos_on(line) == []
    and not line.trim().starts_with("Step ")

  prove line[7..].trim() == number
  text_facts.only_line(line)
  text_facts.nothing_to_trim(line)
  is_not_a_row(line)
}

pub proof fn settings_read_back(tempo: Int, length: Int) {
  require 40 <= tempo <= 220, 1 <= length <= 256

  spec first = "Tempo: ".bytes + signed_decimal(tempo) + "\n"
  spec second = "Length: ".bytes + signed_decimal(length) + "\n"
  spec text = "\n".bytes + first + second
  claim lists(text, [])
  claim tempo_of(text.line_list()) == tempo and length_of(text.line_list()) == length
  claim every line in text.line_list() { step_on(line) == 0 }
  claim every hole: Hole { punch_of(text.line_list(), hole) is none }

  tempo_reads_back(tempo)
  length_reads_back(length)
  lists_add_up("\n", [], first, [])
  lists_add_up("\n".bytes + first, [], second, [])
}

pub proof fn step_reads_back(step: Int, words: [[u8]]) {
  require 1 <= step <= 256, words.size > 0
  require every word in words { is_word(word) and hole_in(word) is not none }

  spec number = signed_decimal(step)
  spec line = "Step ".bytes + number + ": " + words.join(" ")
  claim lists(line + "\n", []) and (line + "\n").line_list() == [line]
  claim step_on(line) == step and tempos_on(line) == [] and lengths_on(line) == []
  claim every hole: Hole {
    punches_on(line, hole)
      == if hole.step + 1 == step {
        words.flat_map(word => punches_in(word, hole.note))
      } else {
        []
      }
  }

  text_facts.joined_words_read_back(words)
  text_facts.spaces_are_skipped(1, words.join(" "))
  prove is_word(number) and not number.has(':')
  prove line[5..] == number + [':'] + (" ".bytes + words.join(" "))
  prove line[5..].cut(':') == (number, some(" ".bytes + words.join(" ")))
  prove is_step(line[5..])
  text_facts.only_line(line)
  text_facts.nothing_to_trim(line)
  is_not_a_row(line)
}
