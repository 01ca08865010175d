// The objects that go among the strings.
import ./piano { Note, StringId }

pub table Kind | label: Str | effect: Str {
  bolt         | "Bolt"     | "Adds weight, and clangs like a gong"
  rubber       | "Rubber"   | "Deadens the note to a knock"
  paper        | "Paper"    | "Buzzes while the string swings into it"
}

// The longest object covers three notes' strings.
pub const max_width = 9

// How much of a string's length an object takes up, in centimeters.
pub const thickness = 6

// An object has to leave room for the hammers at one end, and for the bridge at the other.
pub const nearest = 16
const bridge_clearance = 8

pub type Width = Int where 1 <= it <= max_width
pub type Distance = Int where nearest <= it <= piano.longest_string - bridge_clearance

// An object lies straight across the strings from `first` to `last`, with its middle at `distance`.
pub data Thing { kind: Kind, first: StringId, last: StringId, distance: Distance }
  where first <= last < first + max_width and distance <= farthest(last)

// Of the strings that an object lies on, the last is the shortest.
pub fn farthest(last: StringId) -> Distance { piano.length_of(last) - bridge_clearance }

// The object that's as close to the given place as the piano's frame allows.
pub fn Thing.near(kind: Kind, first: Int, width: Width, distance: Int) -> Thing {
  claim result.kind == kind and result.width() == width
  claim if 0 <= first <= piano.string_count - width { result.first == first }
  claim if nearest <= distance <= farthest(result.last) { result.distance == distance }

  start = first.clamp(0, piano.string_count - width)
  last = start + width - 1
  Thing { kind, first: start, last, distance: distance.clamp(nearest, farthest(last)) }
}

pub fn Thing.width(self) -> Width { @last - @first + 1 }

pub fn Thing.touches(self, string: StringId) -> Bool { @first <= string <= @last }

pub fn Thing.lies_wholly_on(self, note: Note) -> Bool {
  piano.note_of(@first) == note and piano.note_of(@last) == note
}

pub fn Thing.overlaps(self, other: Thing) -> Bool {
  @first <= other.last and other.first <= @last and (@distance - other.distance).abs() < thickness
}

// The key to press in order to hear it.
pub fn Thing.note(self) -> Note { piano.note_of((@first + @last) / 2) }

pub fn Thing.strings_text(self) -> Text {
  first = piano.string_name(@first)
  if @first == @last { first } else { "{first} to {piano.string_name(@last)}" }
}

pub fn Thing.place_text(self) -> Text { "on {@strings_text()} at {@distance} cm" }
