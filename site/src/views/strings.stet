// The strings.
import ../rules/layout { bridge_y, distance_y, string_x }
import ../rules/piano

// The strings below this one are wound with copper.
const first_steel = 21

pub view Strings() {
  <svg viewBox="0 0 {layout.width} {layout.height}" aria-hidden="true">
    for string in 0..piano.string_count {
      <path
        class="string"
        class.copper={string < first_steel}
        d="M{string_x(string)} {distance_y(0)}V{bridge_y(string)}"
      />
    }
  </svg>
}
