// The pedal and the controls under the keyboard.
import icons { Icon }
import ../rules/piano
import ../state/pedal
import ../state/playing
import ./pianola { PlayButton, RecordButton }

pub view Pedal() {
  live is_down = pedal.position == :down

  // A browser makes no click while two fingers are down, so a finger works it as it lands. Any
  // click that follows doesn't count, and not every browser says whether a finger made that.
  var was_touched = false

  <button
    class="pedal plain"
    aria-label="Soft pedal"
    aria-pressed={@is_down}
    on.pointerdown={
      @was_touched = event.touch
      if event.touch { pedal.toggle() }
    }
    on.click={if event.click_count == 0 or not @was_touched { pedal.toggle() }}
    // A finger that rests here mustn't open a menu.
    on.contextmenu={if event.touch { event.prevent_default() }}
  >
    <svg viewBox="0 0 44 72" aria-hidden="true">
      <path class="brass" d="M15 0H29V20C29 34 42 36 42 52A20 19 0 0 1 2 52C2 36 15 34 15 20Z"/>
      <path class="glint" d="M19 2V20C19 36 8 40 8 52"/>
    </svg>
    <span>
      <strong>"Soft pedal"</strong>
      <small>
        if @is_down { "Two strings a note" } else { "Click, or hold Shift" }
      </small>
    </span>
  </button>
}

pub view Controls() {
  <div class="controls">
    <label>
      <i aria-hidden="true">"pp"</i>
      <input
        type="range"
        aria-label="Touch"
        min={piano.softest}
        max={piano.hardest}
        value={playing.touch}
        on.input={playing.set_touch(value)}
      />
      <i aria-hidden="true">"ff"</i>
    </label>
    <div class="transport">
      <button on.click={playing.hush()}><Icon name={icons.hand}/>"Hush"</button>
      <RecordButton/>
      <PlayButton/>
    </div>
  </div>
}
