// Chooses what a click on the roll punches: a plain hole, or one with a mark.
import ../rules/piano { SoftPedal, Touch }
import ../rules/roll { Mark, Punch }

var pedal: SoftPedal? = none
var touch: Touch = 70

pub live punch = if @pedal is some(pedal) {
  Punch.marked(Mark { touch: @touch, pedal })
} else {
  Punch.plain
}

pub view Puncher() {
  <div class="puncher">
    <div class="segmented" role="group" aria-label="Kind of hole">
      <Choice label="Plain" chosen={none}/>
      <Choice label="Full" chosen={SoftPedal.up}/>
      <Choice label="Soft" chosen={SoftPedal.down}/>
    </div>
    <label>
      <span>"Touch {@touch}"</span>
      <input
        type="range"
        aria-label="Touch to mark"
        min={piano.softest}
        max={piano.hardest}
        disabled={@pedal is none}
        value={edit @touch}
      />
    </label>
    <p>"A click punches this kind of hole, or changes one to it. Another fills it in."</p>
  </div>
}

view Choice(label: Str, chosen: SoftPedal?) {
  <button aria-pressed={@pedal == chosen} on.click={@pedal = chosen}>
    <span class="sample" class.full={chosen == :up} class.soft={chosen == :down}></span>
    {label}
  </button>
}
