// Invisible buttons that lie over the objects, to pick them up or stretch them by. They're HTML,
// since only that can stop a finger from scrolling without stopping it all over the picture.
import ../rules/gestures { End }
import ../rules/layout { Span }
import ../rules/things { Thing }
import ../state/commands
import ../state/editing
import ../state/hand
import ../state/setup
import ./grip { Grip }

pub view Handles() {
  // Each button stands for one object all its life, so the focus can't slip to another.
  for i, thing in setup.prepared.things key thing {
    span = layout.span_of(thing)
    <div
      class="handles"
      style.left="{100.0 * span.left / layout.width}%"
      style.width="{100.0 * span.width() / layout.width}%"
      style.top="{100.0 * layout.distance_y(thing.distance) / layout.height}%"
    >
      <Grip
        id="object-{i}"
        class="object"
        aria-label="{thing.kind.label} {thing.place_text()}"
        on.focus={setup.select(thing)}
        on.keydown={commands.press(event, :object(thing))}
        on.grab={hand.grab(value, :moving(thing, hand.spot_of(value)))}
        on.click={if event.click_count == 0 { editing.listen_to(thing) }}
      ></Grip>
      // An end that vanished while it was held would never hear the pointer let go.
      if setup.selected == thing or hand.gripped == thing {
        for end in End.all { <Stretcher thing={thing} end={end}/> }
      }
    </div>
  }
}

view Stretcher(thing: Thing, end: End) {
  <Grip
    class="stretcher {end.name}"
    class.away={hand.is_dragging}
    tabindex="-1"
    aria-label="Stretch the {end.name} end"
    on.grab={hand.grab(value, :stretching(thing, end, hand.spot_of(value)))}
  ></Grip>
}
