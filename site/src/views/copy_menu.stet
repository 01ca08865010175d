// The menu of notes that the selected object's note can be copied to.
import browser
import icons { Icon }
import widgets/menus
import ../rules/naming
import ../rules/piano
import ../rules/things { Thing }
import ../state/editing

pub view CopyMenu(thing: Thing) {
  from = thing.note()
  is_whole = thing.lies_wholly_on(from)

  <menus.Menu id="copy-note" class="ghost small" disabled={not is_whole}>
    view label() {
      if is_whole { "Copy {piano.note_name(from)} to" } else { "Copy a note" }
      <Icon name={icons.chevron_down}/>
    }
    <NameReader thing={thing}>
      for note in 0..piano.note_count {
        <menus.MenuItem
          id="copy-to-{note}"
          disabled={note == from}
          on.click={editing.copy_note(thing, note)}
        >
          {piano.note_name(note)}
        </menus.MenuItem>
      }
    </NameReader>
  </menus.Menu>
}

// The menu would take its nearest guess at a typed name, so this reads the keys before it sees
// them, and shows the name beside the menu's items.
view NameReader(thing: Thing, children: view()) {
  var typed: Text? = none

  fn press(event: KeyboardEvent) {
    effect = naming.effect_of(as_key_event(event), @typed)
    match effect {
      :spell(name) => spell(name)
      :enter(name) => enter(name)
      :drop_name => @typed = none
      :ignore | :leave_to_menu => {}
    }

    if effect is :drop_name | :leave_to_menu { return }
    event.prevent_default()
    event.stop_propagation()
  }

  fn spell(name: Str) {
    @typed = name
    if naming.suggestion(name, thing.note()) is some(note) { Window.focus("copy-to-{note}") }
  }

  fn enter(name: Str) {
    menus.close_menu()
    editing.copy_to_name(thing, name)
  }

  <div class="octaves" role="none" on.mount={document.on_keydown(key => press(key), capture: true)}>
    children()
    if @typed is some(name) { <span class="typed"><small>"Typed"</small>{name}</span> }
  </div>
}

fn as_key_event(event: KeyboardEvent) -> KeyEvent {
  KeyEvent {
    key: event.key,
    ctrl: event.ctrl_key,
    alt: event.alt_key,
    meta: event.meta_key,
    repeat: event.repeat,
  }
}
