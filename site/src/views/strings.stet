// The hammers, and the strings in the shapes that the sound's own model gives them.
import ../rules/layout { bridge_y, distance_y, string_x }
import ../rules/piano { Note, StringId }
import ../state/pedal
import ../state/playing

// The strings below this one are wound with copper.
const first_steel = 21

pub view Strings() {
  <svg viewBox="0 0 {layout.width} {layout.height}" aria-hidden="true">
    <g class="hammers" class.shifted={pedal.position == :down}>
      for note in 0..piano.note_count { <Hammer note={note}/> }
    </g>
    for string in 0..piano.string_count { <OneString string={string}/> }
  </svg>
}

view Hammer(note: Note) {
  live is_raised = playing.report.keys_down.has(note)

  y = distance_y(piano.hammer_distance)

  <g class="hammer" class.raised={@is_raised} transform="translate({layout.note_x(note)} {y})">
    <rect class="shank" x="-2" width="4" height={distance_y(0) - y}/>
    <rect class="head" x="-17" y="-6" width="34" height="14" rx="4"/>
  </g>
}

view OneString(string: StringId) {
  live shape = playing.report.shapes.get(string) else [0.0, 0.0]
  live reach = @shape.map(swing => swing.abs()).max() else 0.0
  live is_missed = not piano.struck_strings(piano.note_of(string), pedal.position).has(string)

  <path
    class="string"
    class.copper={string < first_steel}
    class.missed={@is_missed}
    class.moving={@reach > 0.002}
    data-string={string}
    d={outline(string, @shape)}
  />
}

fn outline(string: StringId, shape: [F64]) -> Text {
  rise = (bridge_y(string) - distance_y(0)) / F64(shape.size - 1)
  var path = "M"
  for i, swing in shape {
    // Small swings are magnified, and large ones are kept from crossing the next string.
    x = string_x(string) + 6.5 * (3.0 * swing).tanh()
    path.add(" {x.round_to(1)} {(distance_y(0) + rise * F64(i)).round_to(1)}")
  }

  path
}

expect outline(0, [0.0, 0.1, -9.0, 0.0]) == "M 70 484 71.9 344 63.5 204 70 64"
