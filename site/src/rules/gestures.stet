// What a drag would do if it ended now.
import ./layout { Spot }
import ./things { Kind, Thing, Width }

pub type Gesture = adding(kind: Kind, width: Width)

// Where the object would land, or none if that's outside the piano.
pub fn Gesture.landing(self, spot: Spot) -> Thing? {
  match self {
    _ if not layout.is_inside(spot) => none
    :adding(kind, width) => layout.thing_at(spot, kind, width)
  }
}
