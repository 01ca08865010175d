// The piano's keys, and the computer's keys that play them.
import ../rules/layout
import ../rules/letters
import ../rules/piano { Note }
import ../rules/things { Kind }
import ../rules/voices
import ../state/pedal
import ../state/playing
import ../state/setup
import ./objects { Emblem }

pub fn play_letter(event: KeyEvent) {
  note = letters.note_played_by(event) else return
  event.prevent_default()
  if not event.repeat { playing.play_key(note, event.time_stamp) }
}

pub view Keyboard() {
  <div class="keyboard" role="group" aria-label="Keys">
    for note in 0..piano.note_count { <PianoKey note={note}/> }
  </div>
}

view PianoKey(note: Note) {
  live is_down = playing.report.keys_down.has(note)
  live heard = voices.things_heard(setup.prepared, note, pedal.position)
  live kinds = Kind.all.filter(kind => @heard.any(thing => thing.kind == kind))

  span = layout.key_span(note)

  <button
    class="key plain"
    class.black={piano.is_black(note)}
    class.down={@is_down}
    style.left="{100.0 * span.left / layout.width}%"
    style.width="{100.0 * span.width() / layout.width}%"
    aria-label="Play {piano.note_name(note)}"
    aria-description={@kinds.map(kind => kind.label).join(" and ")}
    on.pointerdown={if event.button == 0 { playing.play_key(note, event.time_stamp) }}
    // Enter, Space and screen readers click without a pointer.
    on.click={if event.click_count == 0 { playing.play_key(note, event.time_stamp) }}
  >
    <span class="heard">
      for kind in @kinds { <Emblem kind={kind}/> }
    </span>
    <span class="letter">{letters.letter_of(note)}</span>
    <span class="name">{piano.note_name(note)}</span>
  </button>
}
