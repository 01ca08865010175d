// Says where the selected object is and what it joins, and has buttons to adjust it.
import browser
import icons { Icon }
import widgets/list_keys
import widgets/menus
import ../rules/nudges { Nudge }
import ../rules/piano
import ../rules/things { Thing }
import ../rules/voices
import ../state/editing
import ../state/setup
import ./objects { Emblem }

pub view Inspector() {
  <div class="inspector" tabindex="-1">
    if setup.selected is some(thing) {
      <Emblem kind={thing.kind}/>
      <p aria-live="polite">
        <strong>"{thing.kind.label} {thing.place_text()}"</strong>
        <small>{reach_text(thing)}</small>
      </p>
      <div class="buttons">
        for nudge in Nudge.all {
          <button
            class="ghost icon small"
            aria-label={nudge.label}
            data-tip={nudge.label}
            on.click={editing.nudge(thing, nudge)}
          >
            <NudgeIcon nudge={nudge}/>
          </button>
        }
        <button
          class="ghost icon small"
          aria-label="Take it out"
          data-tip="Take it out"
          on.click={editing.remove(thing)}
        >
          <Icon name={icons.trash_2}/>
        </button>
        <CopyMenu thing={thing}/>
      </div>
    } else {
      <p>
        <strong>"Click the keys, or type their letters."</strong>
        <small>"Drag an object along its strings to hear it change."</small>
      </p>
    }
  </div>
}

view CopyMenu(thing: Thing) {
  from = thing.note()
  is_whole = thing.lies_wholly_on(from)

  <menus.Menu id="copy-note" class="ghost small" disabled={not is_whole}>
    view label() {
      if is_whole { "Copy {piano.note_name(from)} to" } else { "Copy a note" }
      <Icon name={icons.chevron_down}/>
    }
    <Notes thing={thing}/>
  </menus.Menu>
}

// The menu would take its nearest guess at a typed name, so these keys are read before it sees
// them.
view Notes(thing: Thing) {
  var typed: Text? = none

  fn press(event: KeyboardEvent) {
    // AltGr comes as Ctrl with Alt, and may be typing a #.
    is_shortcut = event.meta_key or (event.ctrl_key and not event.alt_key)
    match (event.key, @typed) {
      ("Enter", some(name)) => {
        menus.close_menu()
        editing.copy_to_name(thing, name)
      }
      ("Backspace", some(name)) => spell(name.first_bytes(max(name.size - 1, 0)))
      (" ", some(name)) => spell("{name} ")
      (key, name)
        if key.char_count() == 1 and key != " " and not is_shortcut => if not event.repeat {
          spell("{name else ""}{key}")
        }
      (key, _) => {
        // The arrows take over from the name, but only those that the menu will follow.
        is_plain = not (event.ctrl_key or event.alt_key or event.meta_key)
        if is_plain and list_keys.move_for(key, :column) is not none { @typed = none }
        return
      }
    }

    event.prevent_default()
    event.stop_propagation()
  }

  fn spell(name: Str) {
    @typed = name
    for note in 0..piano.note_count {
      if note != thing.note() and piano.note_name(note).starts_with(name.upper_ascii()) {
        return Window.focus("copy-to-{note}")
      }
    }
  }

  <div class="octaves" role="none" on.mount={document.on_keydown(key => press(key), capture: true)}>
    for note in 0..piano.note_count {
      <menus.MenuItem
        id="copy-to-{note}"
        disabled={note == thing.note()}
        on.click={editing.copy_note(thing, note)}
      >
        {piano.note_name(note)}
      </menus.MenuItem>
    }
    if @typed is some(name) { <span class="typed"><small>"Typed"</small>{name}</span> }
  </div>
}

fn reach_text(thing: Thing) -> Text {
  voice = voices.voice_of(setup.prepared, thing.first)
  (lowest, highest) = (piano.note_of(voice.first), piano.note_of(voice.last))
  count = voice.last - voice.first + 1
  if lowest != highest {
    "Links {count} strings, from {piano.string_name(voice.first)} to {piano.string_name(voice.last)}"
  } else if voices.things_heard(setup.prepared, lowest, :down).has(thing) {
    "Changes only {piano.note_name(lowest)}"
  } else {
    "Changes only {piano.note_name(lowest)}, and the soft pedal hides it"
  }
}

view NudgeIcon(nudge: Nudge) {
  <Icon
    name={match nudge {
      :left => icons.arrow_left
      :right => icons.arrow_right
      :up => icons.arrow_up
      :down => icons.arrow_down
      :narrower => icons.minus
      :wider => icons.plus
    }}
  />
}
