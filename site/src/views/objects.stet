// Drawings of the objects. Each is centered on the origin, and is `length` long and 20 thick.
import ../rules/layout
import ../rules/things { Kind, Thing }

// An object where it lies in the picture of the piano.
pub view Placed(thing: Thing) {
  span = layout.span_of(thing)

  <g transform="translate({span.middle()} {layout.distance_y(thing.distance)})">
    <Drawing kind={thing.kind} length={span.width()}/>
  </g>
}

// An object by itself, to go beside its name.
pub view Emblem(kind: Kind) {
  <svg class="emblem" viewBox="-24 -13 48 28" aria-hidden="true">
    <Drawing kind={kind} length={42.0}/>
  </svg>
}

view Drawing(kind: Kind, length: F64) {
  half = length / 2.0

  <g class="drawing {kind.name}">
    <rect class="shadow" x={-half + 1.0} y="-4" width={length} height="17" rx="6"/>
    match kind {
      :bolt => if length > layout.string_gap { <Bolt half={half}/> } else { <BoltHead/> }
      :rubber => <Rubber half={half}/>
      :paper => <Paper half={half}/>
    }
  </g>
}

view Bolt(half: F64) {
  <rect class="body" x={-half} y="-5.5" width={2.0 * half} height="11" rx="2"/>
  <path class="shine" d="M{-half} -2H{half - 1.0}"/>
  <path class="thread" d="M{10.0 - half} 0H{half - 1.0}"/>
  <Nut x={-half} width={9.0}/>
  <Nut x={half - 10.0} width={6.0}/>
}

view Nut(x: F64, width: F64) {
  <rect class="body" x={x} y="-10" width={width} height="20" rx="1.5"/>
  <rect class="facet" x={x} y="-4.5" width={width} height="9"/>
}

// On a single string, a bolt stands on end.
view BoltHead() {
  <path class="body" d="M0 -9L7 -4.5V4.5L0 9L-7 4.5V-4.5Z"/>
  <circle class="facet" r="4"/>
}

view Rubber(half: F64) {
  <path class="body" d="M{1.0 - half} -9L{half - 1.0} -5V5L{1.0 - half} 9Z"/>
  <path class="shine" d="M{3.5 - half} -5.5L{half - 3.5} -2.5"/>
}

view Paper(half: F64) {
  <path class="body" d="M{-half} -9L{half} -10l-3 5l3 4l-3 5l2 5L{-half} 10l3 -5l-3 -5l2 -4Z"/>
  <path class="staves" d="M{3.0 - half} -4H{half - 4.0}m0 4H{3.0 - half}m0 4H{half - 4.0}"/>
}
