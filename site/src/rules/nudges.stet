// The smallest changes to an object, which keys and buttons make.
import ./things { Thing }

pub table Nudge | label: Str               | strings: Int | centimeters: Int | growth: Int {
  left          | "Move toward the bass"   | -1           | 0                | 0
  right         | "Move toward the treble" | 1            | 0                | 0
  up            | "Move toward the bridge" | 0            | 1                | 0
  down          | "Move toward the keys"   | 0            | -1               | 0
  narrower      | "Cover fewer strings"    | 0            | 0                | -1
  wider         | "Cover more strings"     | 0            | 0                | 1
}

pub fn Nudge.applied_to(self, thing: Thing) -> Thing {
  width = (thing.width() + @growth).clamp(1, things.max_width)
  Thing.near(thing.kind, thing.first + @strings, width, thing.distance + @centimeters)
}
