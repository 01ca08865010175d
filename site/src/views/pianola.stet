// The piano roll, which has a column under each key and a row for each step.
import browser
import icons { Icon }
import page
import widgets/toasts
import ../rules/piano
import ../rules/roll { Hole, Punch, Chord, Step }
import ../rules/writing
import ../state/commands
import ../state/playing
import ../state/setup
import ../state/transport
import ./chart_field { ChartField }
import ./puncher { Puncher }

// Tab stops at just this hole, and the arrow keys move on from it.
var last_focused = Hole { step: 0, note: 0 }
live focused = Hole { ..@last_focused, step: min(@last_focused.step, @length - 1) }

live length = setup.punched.length()
live is_long = @length > roll.usual_length
live playing_step = playing.report.step

pub view PlayButton() {
  <button class="primary play" on.click={playing.toggle_roll()}>
    if transport.is_rolling {
      <Icon name={icons.square}/>"Stop the roll"
    } else {
      <Icon name={icons.play}/>"Play the roll"
    }
  </button>
}

pub view RecordButton() {
  <button
    class="record"
    aria-label="Record"
    aria-pressed={transport.is_recording}
    on.click={playing.toggle_recording()}
  >
    <span class="lamp">
      if playing.beats_to_go is some(beats) { "{beats}" }
    </span>
    "Record"
  </button>
}

pub view Pianola() {
  <section class="pianola">
    <header>
      <h2>"The roll"</h2>
      <p>
        if transport.is_recording {
          "Recording. Each key that you play punches a hole, until you stop the roll."
        } else if setup.punched.is_blank() {
          "It's blank. Punch some holes, and the piano can play itself."
        } else {
          "Each hole strikes a note, so the piano can play itself while you work inside it."
        }
      </p>
      <label>
        "Tempo {setup.punched.tempo}"
        <input
          type="range"
          aria-label="Tempo"
          min={roll.slowest}
          max={roll.fastest}
          value={setup.punched.tempo}
          on.change={setup.change(it => it.roll.tempo = value)}
        />
      </label>
      <label>"Length" <LengthField/></label>
      <button
        class="ghost"
        disabled={setup.punched.is_blank()}
        on.click={setup.change(it => it.roll.blank())}
      >
        <Icon name={icons.eraser}/>"Blank roll"
      </button>
    </header>
    <Puncher/>
    <div id="spool" class="spool" class.long={@is_long}>
      <div
        class="roll"
        role="group"
        aria-label="Holes"
        on.keydown={commands.press(event, :hole(@focused))}
      >
        <div id="note-names" class="step names" aria-hidden="true">
          <span></span>
          for note in 0..piano.note_count { <span>{piano.note_name(note)}</span> }
        </div>
        for step, chord in setup.punched.chords key step { <RollStep step={step} chord={chord}/> }
      </div>
    </div>
  </section>
}

view LengthField() {
  // A new number waits here until it's entered, or typing 32 would first cut the roll to 3.
  var typed: Text? = none

  fn finish() {
    entered = roll.parse_length(@typed.take() else return)
      else return toasts.show(roll.length_advice, kind: :warning)
    setup.change(it => it.roll.set_length(entered))
  }

  <ChartField
    class="length"
    type="number"
    min="1"
    max={roll.max_length}
    value={@typed else "{@length}"}
    has_unsaved_typing={@typed is not none}
    on.input={@typed = if value == "{@length}" { none } else { value }}
    on.keydown={if event.key == "Enter" { finish() }}
    on.finish={finish()}
    on.revert={@typed = none}
  />
}

view RollStep(step: Step, chord: Chord) {
  live is_playing = @playing_step == step

  <div id="step-{step}" class="step" class.playing={@is_playing}>
    <span aria-hidden="true">"{step + 1}"</span>
    for note in 0..piano.note_count {
      hole = Hole { step, note }
      mark = if chord.get(note) is some(:marked(own)) { some(own) } else { none }
      <button
        id="hole-{step}-{note}"
        class="plain hole"
        class.sharp={piano.is_black(note)}
        class.soft={mark?.pedal == :down}
        data-touch={mark?.touch}
        tabindex={if @focused == hole { 0 } else { -1 }}
        aria-label="{piano.note_name(note)} at step {step + 1}"
        aria-description={mark.map(own => "Touch {own.touch}, {writing.pedal_word(own.pedal)}")}
        aria-pressed={chord.has(note)}
        on.focus={@last_focused = hole}
        on.click={toggle(hole, puncher.punch)}
      ></button>
    }
  </div>
}

// The frame holds a roll of the usual length. A longer one turns like a page when the playing step
// leaves it. Only the frame is scrolled, where scrolling the step into view would move the page
// too.
task follow_playing_step {
  run while @is_long
  restart on @playing_step

  step_box = page.rect("#step-{@playing_step else return}") else return
  names = page.rect("#note-names") else panic("the roll is always drawn")
  frame = document.element("div#spool")
  below_names = step_box.y - (names.y + names.height)
  room = F64(frame.client_height) - names.height - step_box.height
  if not (-1.0 <= below_names <= room) { frame.scroll_top += below_names }
}

fn toggle(hole: Hole, punch: Punch) {
  setup.change(it => it.roll.toggle(hole, punch))
  if setup.punched.punch_at(hole) is not none and not transport.is_rolling {
    playing.strike(hole.note, punch)
  }
}
