// The objects in the piano, and the one that's about to join them.
import ../rules/layout
import ../rules/things { Thing }
import ../state/hand
import ../state/setup
import ./objects { Placed }

const depth = layout.centimeter * F64(things.thickness)

pub view Contents() {
  <svg
    id="contents"
    viewBox="0 0 {layout.width} {layout.height}"
    role="presentation"
    class.aiming={hand.landing is not none}
    on.pointermove={hand.hover(event)}
    on.pointerleave={hand.stop_hovering()}
    on.click={hand.click(event)}
  >
    for i, thing in setup.prepared.things key i {
      <g
        id="object-{i}"
        class="object"
        role="img"
        aria-label="{thing.kind.label} {thing.place_text()}"
      >
        <Placed thing={thing}/>
      </g>
    }
    if hand.landing is some(thing) { <Landing thing={thing}/> }
  </svg>
}

view Landing(thing: Thing) {
  x = layout.span_of(thing).middle().clamp(130.0, layout.width - 130.0)

  <g class="landing" class.refused={hand.obstacle is not none}>
    if hand.obstacle is some(other) { <Halo thing={other}/> }
    <g class="ghostly"><Placed thing={thing}/></g>
    <Halo thing={thing}/>
    <text x={x} y={layout.distance_y(thing.distance) - 22.0}>
      if hand.obstacle is none {
        "{thing.strings_text()}, {thing.distance} cm"
      } else {
        "No room here"
      }
    </text>
  </g>
}

view Halo(thing: Thing) {
  span = layout.span_of(thing)
  y = layout.distance_y(thing.distance) - depth / 2.0

  <rect
    class="halo"
    x={span.left - 3.0}
    y={y - 3.0}
    width={span.width() + 6.0}
    height={depth + 6.0}
    rx="6"
  />
}
