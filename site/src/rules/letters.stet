// The computer's keys that play notes.
import ./piano { Note }

// The bottom two rows play the lower octave, and the top two play the upper.
const letters = "ZSXDCVGBHNJMQ2W3ER5T6Y7UI"

pub fn letter_of(note: Note) -> Str { letters[note..note + 1] }

// This goes by where a key is, so the layout is piano-shaped in any language. Whatever such a key
// types, it must do nothing else.
pub fn note_played_by(event: KeyEvent) -> Note? {
  if event.in_text_field or event.ctrl or event.meta or event.alt { return none }
  for note in 0..piano.note_count {
    if event.code == "Key{letter_of(note)}" or event.code == "Digit{letter_of(note)}" {
      return note
    }
  }

  none
}
