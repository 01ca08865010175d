// The piano before anything is put in it: its notes, its strings and what its hammers strike.
import ./text_facts

// The keys run for two octaves, from C3 to C5, and each has three strings.
pub const note_count = 25
pub const string_count = 75

// Both are counted from the bass end.
pub type Note = Int where 0 <= it < note_count
pub type StringId = Int where 0 <= it < string_count

// Distances along a string are in centimeters from the end that's nearest the keys.
pub const hammer_distance = 10
pub const longest_string = 120
pub const shortest_string = 60

pub type StringLength = Int where shortest_string <= it <= longest_string

const lengths: List<StringLength> = [
  120, 120, 119, 118, 116, 113, 109, 104, 98, 92, 86, 81, 78,
  75, 73, 71, 69, 67, 66, 65, 64, 63, 62, 61, 60,
]

const pitch_names: List<Text> = ["C", "C#", "D", "D#", "E", "F", "F#", "G", "G#", "A", "A#", "B"]

pub type SoftPedal = up | down

// How hard a key is struck, in percent.
pub const softest = 10
pub const hardest = 100
pub type Touch = Int where softest <= it <= hardest

pub fn note_of(string: StringId) -> Note { string / 3 }
pub fn first_string(note: Note) -> StringId { note * 3 }
pub fn last_string(note: Note) -> StringId { note * 3 + 2 }
pub fn length_of(string: StringId) -> StringLength { lengths[note_of(string)] }

// The soft pedal slides every hammer toward the bass, so that it misses its note's third string.
pub fn struck_strings(note: Note, pedal: SoftPedal) -> List<StringId> {
  claim if pedal == :up { result == [3 * note, 3 * note + 1, 3 * note + 2] }
  claim if pedal == :down { result == [3 * note, 3 * note + 1] }

  // A shifted hammer never clips the note next door.
  claim every string in result { note_of(string) == note }

  first = first_string(note)
  match pedal {
    :up => [first, first + 1, first + 2]
    :down => [first, first + 1]
  }
}

// In hertz, with A4 at 440.
pub fn pitch_of(note: Note) -> F64 {
  a4 = 21
  440.0 * (F64(note - a4) / 12.0).exp2()
}

pub fn is_black(note: Note) -> Bool { note % 12 is 1 | 3 | 6 | 8 | 10 }

pub fn note_name(note: Note) -> Text {
  claim result == note_spelling(note)

  "{pitch_names[note % 12]}{3 + note / 12}"
}

// Middle C's strings are C4.1, C4.2 and C4.3.
pub fn string_name(string: StringId) -> Text {
  claim result == string_spelling(string)

  "{note_name(note_of(string))}.{string % 3 + 1}"
}

pub fn note_named(name: Str) -> Note? {
  claim result == note_spelled(name)

  for note in 0..note_count {
    if note_name(note).equals_no_case_ascii(name) { return note }
  }

  none
}

pub fn string_named(name: Str) -> StringId? {
  claim result == string_spelled(name)

  for string in 0..string_count {
    if string_name(string).equals_no_case_ascii(name) { return string }
  }

  none
}

pub spec fn note_spelling(note: Int) -> [u8] {
  if 0 <= note < note_count { pitch_names[note % 12].bytes + ["345"[note / 12]] } else { [] }
}

pub spec fn string_spelling(string: Int) -> [u8] {
  if 0 <= string < string_count { note_spelling(string / 3) + ['.', "123"[string % 3]] } else { [] }
}

pub spec fn note_spelled(name: [u8]) -> Int? {
  range_list(0, note_count).find_where(note => note_spelling(note).equals_no_case_ascii(name))
}

pub spec fn string_spelled(name: [u8]) -> Int? {
  range_list(0, string_count)
    .find_where(string => string_spelling(string).equals_no_case_ascii(name))
}

// No two strings have the same name.
pub proof fn string_reads_back(string: StringId) {
  claim string_spelled(string_spelling(string)) == string
  claim text_facts.is_word(string_spelling(string)) and string_spelling(string).size <= 5

  prove every other in 0..string {
    not string_spelling(other).equals_no_case_ascii(string_spelling(string))
  }
}

pub proof fn note_reads_back(note: Note) {
  claim note_spelled(note_spelling(note)) == note
  claim text_facts.is_word(note_spelling(note)) and note_spelling(note).size <= 3
  claim not note_spelling(note).has('/')

  prove every other in 0..note {
    not note_spelling(other).equals_no_case_ascii(note_spelling(note))
  }
}
