// Typing a note's name in the menu that copies to it.
import widgets/list_keys
import ./piano { Note }

pub type Effect =
  | spell(name: Text)
  | enter(name: Text)
  | ignore
  // The menu acts on these two.
  | drop_name
  | leave_to_menu

// `typed` is none until a name has been begun.
pub fn effect_of(event: KeyEvent, typed: Text?) -> Effect {
  if typed is some(name) {
    if event.key == "Enter" { return :enter(name) }
    if event.key == "Backspace" { return :spell(name.first_bytes(max(name.size - 1, 0))) }
    if event.key == " " { return :spell("{name} ") }
  }

  if types_a_character(event) {
    return if event.repeat { :ignore } else { :spell("{typed else ""}{event.key}") }
  }

  if moves_in_menu(event) { :drop_name } else { :leave_to_menu }
}

fn types_a_character(event: KeyEvent) -> Bool {
  // AltGr comes as Ctrl with Alt, and may be typing a #.
  is_shortcut = event.meta or (event.ctrl and not event.alt)
  event.key.char_count() == 1 and event.key != " " and not is_shortcut
}

fn moves_in_menu(event: KeyEvent) -> Bool {
  not (event.ctrl or event.alt or event.meta) and list_keys.move_for(event.key, :column) is not none
}

// The lowest note whose name begins like this, apart from the one that's being copied.
pub fn suggestion(typed: Str, from: Note) -> Note? {
  for note in 0..piano.note_count {
    if note != from and piano.note_name(note).starts_with(typed.upper_ascii()) { return note }
  }

  none
}
