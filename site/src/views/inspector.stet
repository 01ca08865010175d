// Says where the selected object is and what it joins, and has buttons to adjust it.
import icons { Icon }
import ../rules/nudges { Nudge }
import ../rules/piano
import ../rules/things { Thing }
import ../rules/voices
import ../state/editing
import ../state/setup
import ./copy_menu { CopyMenu }
import ./objects { Emblem }

pub view Inspector() {
  <div class="inspector" tabindex="-1">
    if setup.selected is some(thing) {
      <Emblem kind={thing.kind}/>
      <p aria-live="polite">
        <strong>"{thing.kind.label} {thing.place_text()}"</strong>
        <small>{reach_text(thing)}</small>
      </p>
      <div class="buttons">
        for nudge in Nudge.all {
          <button
            class="ghost icon small"
            aria-label={nudge.label}
            data-tip={nudge.label}
            on.click={editing.nudge(thing, nudge)}
          >
            <NudgeIcon nudge={nudge}/>
          </button>
        }
        <button
          class="ghost icon small"
          aria-label="Take it out"
          data-tip="Take it out"
          on.click={editing.remove(thing)}
        >
          <Icon name={icons.trash_2}/>
        </button>
        <CopyMenu thing={thing}/>
      </div>
    } else {
      <p>
        <strong>"Click the keys, or type their letters."</strong>
        <small>"Drag an object along its strings to hear it change."</small>
      </p>
    }
  </div>
}

fn reach_text(thing: Thing) -> Text {
  voice = voices.voice_of(setup.prepared, thing.first)
  (lowest, highest) = (piano.note_of(voice.first), piano.note_of(voice.last))
  count = voice.last - voice.first + 1
  if lowest != highest {
    "Links {count} strings, from {piano.string_name(voice.first)} to {piano.string_name(voice.last)}"
  } else if voices.things_heard(setup.prepared, lowest, :down).has(thing) {
    "Changes only {piano.note_name(lowest)}"
  } else {
    "Changes only {piano.note_name(lowest)}, and the soft pedal hides it"
  }
}

view NudgeIcon(nudge: Nudge) {
  <Icon
    name={match nudge {
      :left => icons.arrow_left
      :right => icons.arrow_right
      :up => icons.arrow_up
      :down => icons.arrow_down
      :narrower => icons.minus
      :wider => icons.plus
    }}
  />
}
