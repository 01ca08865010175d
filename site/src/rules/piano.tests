expect [note_name(0), note_name(13), note_name(24)] == ["C3", "C#4", "C5"]
expect [string_name(0), string_name(37), string_name(74)] == ["C3.1", "C4.2", "C5.3"]
expect string_named("c#3.2") == 4
expect string_named(each("C4.0", "C4.4", "C#5.1", "H3.1", "C4", "")) is none

expect pitch_of(21) == 440.0
expect pitch_of(0).is_near(130.81, 0.01)

expect struck_strings(12, :up) == [36, 37, 38]
expect struck_strings(12, :down) == [36, 37]

test "each string and note is found by its name" {
  for string in 0..string_count { expect string_named(string_name(string)) == string }
  for note in 0..note_count { expect note_named(note_name(note)) == note }
}

test "the black keys are the sharps" {
  for note in 0..note_count { expect is_black(note) == note_name(note).contains("#") }
}

test "no string is longer than the one on its bass side" {
  for string in 1..string_count { expect length_of(string) <= length_of(string - 1) }
}
