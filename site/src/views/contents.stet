// The objects in the piano, and the one that's about to join them.
import ../rules/layout
import ../rules/things { Thing }
import ../rules/piano
import ../rules/voices
import ../state/hand
import ../state/playing
import ../state/setup
import ./objects { Placed }

const nodes = [("⅓", 1.0 / 3.0), ("½", 0.5), ("⅔", 2.0 / 3.0)]
const depth = layout.centimeter * F64(things.thickness)

pub view Contents() {
  live buzzing = playing.report.buzzing
  live in_focus = if not hand.is_dragging {
    setup.selected
  } else if hand.obstacle is none {
    hand.landing
  } else {
    none
  }

  <svg
    id="contents"
    viewBox="0 0 {layout.width} {layout.height}"
    role="presentation"
    class.aiming={hand.landing is not none}
    on.pointermove={hand.hover(event)}
    on.pointerleave={hand.stop_hovering()}
    on.click={hand.click(event)}
  >
    if @in_focus is some(thing) { <Linked thing={thing}/> }
    for i, thing in setup.prepared.things key i {
      <g class.lifted={hand.lifted == thing} class.buzzing={@buzzing.has(thing)}>
        <Placed thing={thing}/>
      </g>
    }
    if @in_focus is some(thing) { <Halo thing={thing}/> }
    if hand.landing is some(thing) { <Landing thing={thing}/> }
  </svg>
}

// Lights up the strings that an object is linked to, and marks where their harmonics are.
view Linked(thing: Thing) {
  voice = voices.voice_of(hand.preview, thing.first)

  for string in voice.first..=voice.last {
    <path
      class="linked"
      d="M{layout.string_x(string)} {layout.distance_y(0)}V{layout.bridge_y(string)}"
    />
  }

  span = layout.span_of(thing)
  length = F64(piano.length_of(piano.first_string(thing.note())))

  for i, node in nodes key i {
    y = layout.distance_y((length * node.1).round().to_int_clamped())
    <path class="node" d="M{span.left} {y}H{span.right}"/>
    <text class="fraction" x={span.left - 27.0} y={y + 5.0}>{node.0}</text>
  }
}

view Landing(thing: Thing) {
  x = layout.span_of(thing).middle().clamp(130.0, layout.width - 130.0)

  <g class="landing" class.refused={hand.obstacle is not none}>
    if hand.obstacle is some(other) { <Halo thing={other}/> }
    <g class="ghostly"><Placed thing={thing}/></g>
    <Halo thing={thing}/>
    <text x={x} y={layout.distance_y(thing.distance) - 22.0}>
      if hand.obstacle is none {
        "{thing.strings_text()}, {thing.distance} cm"
      } else {
        "No room here"
      }
    </text>
  </g>
}

view Halo(thing: Thing) {
  span = layout.span_of(thing)
  y = layout.distance_y(thing.distance) - depth / 2.0

  <rect
    class="halo"
    x={span.left - 3.0}
    y={y - 3.0}
    width={span.width() + 6.0}
    height={depth + 6.0}
    rx="6"
  />
}
