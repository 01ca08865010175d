// The tray of spare objects.
import icons { Icon }
import ../rules/piano
import ../rules/things { Kind }
import ../state/editing
import ../state/hand
import ../state/playing
import ./grip { Grip }
import ./objects { Emblem }

pub view Tray() {
  <section class="tray" aria-label="Tray">
    <div class="wells">
      for kind in Kind.all { <Well kind={kind}/> }
    </div>
    <div class="rim">
      <span class="hint">"Drag one onto the strings"</span>
      <label>
        <input
          type="range"
          aria-label="Strings across"
          min="1"
          max={things.max_width}
          value={editing.width}
          on.input={editing.choose_width(value)}
        />
        <span>{editing.width.with_noun("string", "strings")}</span>
      </label>
      <button class="small add" on.click={editing.add_to_latest_note()}>
        <Icon name={icons.plus}/>"Add to {piano.note_name(playing.latest_note)}"
      </button>
    </div>
  </section>
  if hand.is_dragging and hand.landing is none {
    <div class="carried" style.left="{hand.cursor.x}px" style.top="{hand.cursor.y}px">
      <Emblem kind={hand.lifted?.kind else editing.kind}/>
      if hand.lifted is not none { <span class="badge">"Let go to take it out"</span> }
    </div>
  }
}

view Well(kind: Kind) {
  <Grip
    class="well"
    aria-label={kind.label}
    aria-description={kind.effect}
    aria-pressed={editing.kind == kind}
    on.click={editing.choose_kind(kind)}
    on.grab={
      editing.choose_kind(kind)
      hand.grab(value, :adding(kind, editing.width))
    }
  >
    <Emblem kind={kind}/>
    <strong>{kind.label}</strong>
    <small>{kind.effect}</small>
  </Grip>
}
