// Where everything is in the picture of the piano, which is seen from above with the keys at the
// bottom.
import ./piano { Note, StringId }
import ./things { Kind, Thing, Width }

pub const width = 1320.0
pub const height = 530.0

pub const string_gap = 14.0
pub const centimeter = 3.5

const margin = 60.0
const note_gap = 48.0
const near_end = 484.0

pub data Spot { x: F64, y: F64 }

// A stretch of the picture, from left to right.
pub data Span { left: F64, right: F64 }

pub fn Span.width(self) -> F64 { @right - @left }
pub fn Span.middle(self) -> F64 { (@left + @right) / 2.0 }

pub fn note_x(note: Note) -> F64 { margin + note_gap * (F64(note) + 0.5) }

pub fn string_x(string: StringId) -> F64 {
  note_x(piano.note_of(string)) + string_gap * F64(string % 3 - 1)
}

pub fn distance_y(distance: Int) -> F64 { near_end - centimeter * F64(distance) }

pub fn bridge_y(string: StringId) -> F64 { distance_y(piano.length_of(string)) }

pub fn span_of(thing: Thing) -> Span {
  Span {
    left: string_x(thing.first) - string_gap / 2.0,
    right: string_x(thing.last) + string_gap / 2.0,
  }
}

// The first of the `count` neighboring strings whose middle is nearest to `x`.
pub fn strings_around(x: F64, count: Width) -> StringId {
  var best: StringId = 0
  for first in 1..=(piano.string_count - count) {
    if (middle_x(first, count) - x).abs() < (middle_x(best, count) - x).abs() { best = first }
  }

  best
}

fn middle_x(first: StringId, count: Width) -> F64 {
  (string_x(first) + string_x(first + count - 1)) / 2.0
}

// The object that's centered as nearly as it can be on a spot.
pub fn thing_at(spot: Spot, kind: Kind, count: Width) -> Thing {
  distance = ((near_end - spot.y) / centimeter).round().to_int_clamped()
  Thing.near(kind, strings_around(spot.x, count), count, distance)
}

// This takes in the plate round the strings, so that a drop needn't be exact.
pub fn is_inside(spot: Spot) -> Bool {
  rim = 30.0
  rim <= spot.x <= width - rim and bridge_y(strings_around(spot.x, 1)) - rim <= spot.y <= height
}

// The back of each key is under its strings. At the front, as on a real piano, C, D and E share the
// room of five notes, and the other four white keys share that of seven.
pub fn key_span(note: Note) -> Span {
  x = note_x(note)
  if piano.is_black(note) {
    return Span { left: x - note_gap / 2.0, right: x + note_gap / 2.0 }
  }

  step = note % 12
  (group_start, key_width) = if step < 5 {
    (0, note_gap * 5.0 / 3.0)
  } else {
    (5, note_gap * 7.0 / 4.0)
  }

  left =
    margin + note_gap * F64(note - step + group_start) + key_width * F64((step - group_start) / 2)
  Span { left, right: left + key_width }
}
