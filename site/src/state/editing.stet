// Putting objects in, moving them and taking them out. Each change is heard at once, and each
// refusal is explained.
import widgets/menus
import widgets/toasts
import ../rules/copying
import ../rules/nudges { Nudge }
import ../rules/piano { Note }
import ../rules/things { Kind, Thing, Width }
import ./playing
import ./setup
import ./transport

// What the tray will supply next.
pub var kind = Kind.bolt
pub var width: Width = 3

pub fn choose_kind(chosen: Kind) { @kind = chosen }
pub fn choose_width(chosen: Width) { @width = chosen }

pub fn put(thing: Thing, lifted: Thing? = none) {
  setup.change(it => it.preparation.put(thing, lifted)) catch refusal {
    return explain(refusal.reason())
  }

  listen_to(thing)
}

// An arrow key that's held against an obstacle is refused many times, but explained only once.
action explain(reason: Text) {
  skip if running for reason

  toasts.show(reason, kind: :warning, duration: 4s)
  await sleep(4s)
}

pub fn nudge(thing: Thing, change: Nudge) { put(change.applied_to(thing), lifted: thing) }

// Gives the selected object the focus, so that the arrow keys move it.
pub fn focus_selected() {
  position = setup.prepared.things.find_where(thing => thing == setup.selected) else return
  Window.focus("object-{position}")
}

pub fn remove(thing: Thing) { setup.change(it => it.preparation.remove(thing)) }

// Opens the menu of notes that this object's own can be copied to.
pub fn offer_notes(thing: Thing) {
  if not thing.lies_wholly_on(thing.note()) {
    return explain(copying.Refusal.reaches_another_note.reason())
  }

  // Escape drops the selection, but leaves the focus.
  setup.select(thing)
  menus.open_menu("copy-note")
}

// The selection stays where it is, ready for the next note.
pub fn copy_note(selected: Thing, to: Note) {
  setup.change(it => copying.copy_note(edit it, selected, to)) catch refusal {
    return explain(refusal.reason())
  }

  sound(to)
}

pub fn copy_to_name(selected: Thing, name: Str) {
  to = piano.note_named(name) else return explain(
    "There's no note “{name}”. They run from C3 to C5, with sharps such as F#4."
  )
  if to == selected.note() {
    return explain("{piano.note_name(to)} is the note that you're copying. Choose another.")
  }

  copy_note(selected, to)
}

pub fn listen_to(thing: Thing) {
  setup.select(thing)
  sound(thing.note())
}

// While the roll is playing, an extra note would spoil its rhythm.
fn sound(note: Note) {
  if not transport.is_rolling { playing.strike(note) }
}

pub fn add_to_latest_note() {
  first = piano.first_string(playing.latest_note)
  wanted = Thing.near(@kind, first, @width, piano.length_of(first) * 2 / 5)
  put(setup.prepared.room_for(wanted) else wanted)
  focus_selected()
}
