// What a drag would do if it ended now.
import ./layout { Spot }
import ./things { Kind, Thing, Width }

pub type End = bass | treble

pub type Gesture =
  | adding(kind: Kind, width: Width)
  | moving(thing: Thing, grabbed_at: Spot)
  | stretching(thing: Thing, end: End, grabbed_at: Spot)

// The object that has been picked up from among the strings, if any.
pub fn Gesture.lifted(self) -> Thing? {
  match self {
    :adding(_, _) => none
    :moving(thing, _) | :stretching(thing, _, _) => thing
  }
}

// Where the object would land, or none if that's outside the piano.
pub fn Gesture.landing(self, spot: Spot) -> Thing? {
  match self {
    :stretching(thing, end, grabbed_at) => stretched(thing, end, spot.x - grabbed_at.x)
    _ if not layout.is_inside(spot) => none
    :adding(kind, width) => layout.thing_at(spot, kind, width)
    :moving(thing, grabbed_at) => {
      x = layout.span_of(thing).middle() + spot.x - grabbed_at.x
      y = layout.distance_y(thing.distance) + spot.y - grabbed_at.y
      layout.thing_at(Spot { x, y }, thing.kind, thing.width())
    }
  }
}

fn stretched(thing: Thing, end: End, pull: F64) -> Thing {
  pulled = if end == :bass { thing.first } else { thing.last }
  reached = layout.strings_around(layout.string_x(pulled) + pull, 1)
  growth = if end == :bass { pulled - reached } else { reached - pulled }
  width = (thing.width() + growth).clamp(1, things.max_width)
  first = if end == :bass { thing.last - width + 1 } else { thing.first }
  Thing.near(thing.kind, first, width, thing.distance)
}
