// The parts of the piano that never move: its case, iron plate, soundboard, bridge and pins.
import ../rules/layout { bridge_y, distance_y, string_x }
import ../rules/piano

const outline =
  "M12 540V96Q12 12 110 12H170C410 12 480 58 570 110S740 178 900 194L1240 218Q1308 222 1308 290V540"

fn bridge_path() -> Text {
  var points = List<Text>()
  for note in 0..piano.note_count {
    points.push("{layout.note_x(note)} {bridge_y(piano.first_string(note)) - 3.0}")
  }

  "M{string_x(0)} {bridge_y(0) - 3.0}L{points.join("L")}h{layout.string_gap}"
}

pub view Frame() {
  <svg viewBox="0 0 {layout.width} {layout.height}" aria-hidden="true">
    <defs>
      <radialGradient id="lamplight" cx="0.35" cy="0.6" r="0.8">
        <stop offset="0" stop-color="#6d4322"/>
        <stop offset="1" stop-color="#2f1b0e"/>
      </radialGradient>
      <linearGradient id="gilt">
        <stop offset="0" stop-color="#b08a3e"/>
        <stop offset="0.35" stop-color="#e6c777"/>
        <stop offset="1" stop-color="#a37c33"/>
      </linearGradient>
      <pattern
        id="grain"
        width="90"
        height="46"
        patternUnits="userSpaceOnUse"
        patternTransform="rotate(-38)"
      >
        <path class="grain" d="M0 1H90M0 2H90M0 12H90M0 19H90M0 33H90"/>
      </pattern>
      <clipPath id="within-case"><path d={outline}/></clipPath>
    </defs>
    <path d={outline} fill="url(#lamplight)"/>
    <path d={outline} fill="url(#grain)"/>
    <path class="bridge-shadow" d={bridge_path()} transform="translate(1 4)"/>
    <path class="bridge" d={bridge_path()}/>
    <rect class="well" x="12" y={distance_y(13)} width="1296" height="50"/>
    <path
      d={outline}
      fill="none"
      stroke="url(#gilt)"
      stroke-width="66"
      clip-path="url(#within-case)"
    />
    <rect x="12" y={distance_y(0)} width="1296" height="50" fill="url(#gilt)"/>
    <rect class="felt" x="56" y={distance_y(0)} width="1208" height="6" rx="2"/>
    <path class="case" d={outline}/>
    <path class="gloss" d={outline}/>
    <Pins/>
    <Ruler/>
  </svg>
}

view Pins() {
  for string in 0..piano.string_count {
    x = string_x(string)
    y = distance_y(0) + 16.0 + 9.0 * F64(string % 3)
    <path class="tail" d="M{x} {distance_y(0)}V{y}"/>
    <circle class="pin" cx={x} cy={y} r="3.4"/>
    <circle class="pin" cx={x} cy={bridge_y(string)} r="1.8"/>
  }
}

view Ruler() {
  for distance in 20..=100 by 20 {
    y = distance_y(distance)
    <path class="gridline" d="M46 {y}H1275" clip-path="url(#within-case)"/>
    <text x="34" y={y + 4.0}>"{distance}"</text>
  }
  <text x="34" y={distance_y(0)}>"cm"</text>
}
