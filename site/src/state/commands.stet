// Keyboard shortcuts, apart from the letters that play notes.
import widgets/shortcuts { Command }
import ../rules/letters
import ../rules/nudges { Nudge }
import ../rules/piano
import ../rules/roll { Hole }
import ../rules/things { Thing }
import ./editing
import ./hand
import ./playing
import ./setup

pub type PageAction = hush | undo | redo
pub type ObjectAction = nudge(Nudge) | remove | copy_note
pub type FieldAction = undo | redo

pub const for_page = [
  Command { id: PageAction.hush, label: "Hush, or cancel a drag", keys: "escape" },
  Command { id: PageAction.undo, label: "Undo", keys: "mod+z" },
  Command { id: PageAction.redo, label: "Redo", keys: "mod+shift+z" },
]

const for_field = [
  Command { id: FieldAction.undo, label: "Undo", keys: "mod+z" },
  Command { id: FieldAction.redo, label: "Redo", keys: "mod+shift+z" },
  Command { id: FieldAction.redo, label: "Redo", keys: "mod+y" },
]

pub const for_object = [
  nudging(:left, "left"),
  nudging(:right, "right"),
  nudging(:up, "up"),
  nudging(:down, "down"),
  nudging(:narrower, "-"),
  nudging(:wider, "="),
  Command { id: ObjectAction.remove, label: "Take it out", keys: "delete" },
  Command { id: ObjectAction.remove, label: "Take it out", keys: "backspace" },
  // Tab selects each object that it passes, so the keyboard needs its own way to the menu of notes.
  Command { id: ObjectAction.copy_note, label: "Copy its note to another", keys: "mod+c" },
]

fn nudging(nudge: Nudge, keys: shortcuts.Keys) -> Command<ObjectAction> {
  Command { id: :nudge(nudge), label: nudge.label, keys }
}

var listener = shortcuts.Listener()

// What heard a key. One that's pressed on an object or a hole goes on to the page.
pub type Place = page | object(Thing) | hole(Hole)

pub fn press(event: KeyEvent, place: Place) {
  // A key that plays a note does nothing else, whatever it types.
  if letters.note_played_by(event) is not none { return }
  match place {
    :page => press_on_page(event)
    :object(thing) => press_on_object(event, thing)
    :hole(hole) => press_on_hole(event, hole)
  }
}

fn press_on_page(event: KeyEvent) {
  match @listener.press(as_listed(event), for_page) else return {
    :hush if hand.is_dragging => hand.cancel()
    :hush => {
      playing.hush()
      setup.select(none)
    }
    :undo => follow_selected(() => setup.step_back())
    :redo => follow_selected(() => setup.step_forward())
  }
}

fn press_on_object(event: KeyEvent, thing: Thing) {
  match @listener.press(as_listed(event), for_object) else return {
    :nudge(nudge) => follow_selected(() => editing.nudge(thing, nudge))
    :remove => editing.remove(thing)
    :copy_note => editing.offer_notes(thing)
  }
}

fn press_on_hole(event: KeyEvent, hole: Hole) {
  (down, across) = match event.key {
    "ArrowUp" => (-1, 0)
    "ArrowDown" => (1, 0)
    "ArrowLeft" => (0, -1)
    "ArrowRight" => (0, 1)
    else => return
  }

  event.prevent_default()
  step = (hole.step + down).floor_mod(setup.punched.length())
  Window.focus("hole-{step}-{(hole.note + across).floor_mod(piano.note_count)}")
}

// By itself, Shift is the soft pedal, so it doesn't change what another key does. Some keyboards
// have - or = on a note's key, so the keys in their US places work too, unless they type the other.
fn as_listed(event: KeyEvent) -> KeyEvent {
  if event.ctrl or event.meta { return event }
  key = match (event.key, event.code) {
    ("-" | "_", _) => "-"
    ("=" | "+", _) => "="
    (_, "Minus") => "-"
    (_, "Equal") => "="
    else => event.key
  }

  KeyEvent { ..event, key, shift: false }
}

// An object that moves gets a new button, which needs the focus if the keys are to go on working.
fn follow_selected(command: fn()) {
  before = copy setup.selected
  command()
  if setup.selected != before { editing.focus_selected() }
}

// What a key does in one of the chart's own fields, if it isn't for typing.
pub fn in_field(event: KeyEvent) -> FieldAction? {
  // The listener would leave these keys to the browser, if it knew that they were in a field.
  @listener.press(KeyEvent { ..event, in_text_field: false }, for_field)
}
