// Preparing one note like another.
import ./chart { Chart }
import ./piano { Note }
import ./preparation { Preparation, max_things }
import ./things { Thing }

pub type Refusal =
  | reaches_another_note
  | crowded(Thing)
  | too_few(missing: Int)
  | refused(preparation.Refusal)

// Copies the note that `selected` lies on. That's done whole or not at all, so no copy is ever left
// out or slid along to make it fit.
pub fn copy_note(edit chart: Chart, selected: Thing, to: Note) fails Refusal {
  spec earlier = old chart.preparation.things
  spec staying = earlier.filter(thing => not is_within(thing, to))
  spec originals = earlier.filter(thing => is_within(thing, selected.first / 3))
  spec wanted = staying + originals.map(thing => copied(thing, to))
  claim succeeds
    == (originals.has(selected) and wanted.size <= max_things and preparation.are_apart(wanted))
  claim if fails { identical(chart, old chart) }
  claim if succeeds {
    every thing in wanted { chart.preparation.things.has(thing) }
  }

  claim if succeeds { chart.preparation.things.size == wanted.size }

  // Copying changes no object but those that lie wholly on the new note, and nothing on the roll.
  claim identical(chart.roll, old chart.roll) and chart.title == old chart.title
  claim every thing: Thing {
    is_within(thing, to) or chart.preparation.things.has(thing) == earlier.has(thing)
  }

  from = selected.note()
  before = chart.preparation.things
  if not selected.lies_wholly_on(from) { fail Refusal.reaches_another_note }
  if not before.has(selected) { fail Refusal.refused(:not_in_piano) }

  copies = before.filter(thing => thing.lies_wholly_on(from)).map(thing => copied(thing, to))
  after = before.filter(thing => not thing.lies_wholly_on(to)) + copies
  if after.size > max_things { fail Refusal.too_few(after.size - max_things) }
  prepared = Preparation.of(after) catch refusal {
    if refusal is :overlaps(other) and other.lies_wholly_on(to) { fail Refusal.crowded(other) }
    fail Refusal.refused(refusal)
  }

  // The same objects in another order would be a change for Undo that nobody could see.
  if after.size == before.size and after.all(thing => before.has(thing)) { return }
  chart.preparation = prepared
}

// An object has the same effect on another note at the same fraction of its strings.
fn copied(thing: Thing, to: Note) -> Thing {
  proved require is_within(thing, thing.first / 3)
  claim result.kind == thing.kind and is_within(result, to)
  claim result.first % 3 == thing.first % 3 and result.last % 3 == thing.last % 3

  // It's within half a centimeter of `exact / scale`, unless the hammers or the bridge stop it.
  spec scale = piano.length_of(thing.first)
  spec exact = thing.distance * piano.length_of(result.first)
  claim result.distance == things.nearest or 2 * (result.distance * scale - exact) <= scale
  claim result.distance == things.farthest(result.last)
    or 2 * (exact - result.distance * scale) < scale

  first = piano.first_string(to) + thing.first % 3
  (old_length, new_length) = (piano.length_of(thing.first), piano.length_of(first))
  distance = (2 * thing.distance * new_length + old_length) / (2 * old_length)
  Thing.near(thing.kind, first, thing.width(), distance)
}

pub fn Refusal.reason(self) -> Text {
  match self {
    :reaches_another_note => "To copy a note, pick an object that lies wholly on its strings."
    :crowded(thing) => "Two of the copies would overlap near {thing.distance} cm, since {piano.note_name(thing.note())}'s strings are shorter."
    :too_few(missing) =>
      "The tray has only {max_things} objects, and that would take {missing} more."
    :refused(refusal) => refusal.reason()
  }
}

// This says what lying wholly on a note means without relying on `lies_wholly_on`.
spec fn is_within(thing: Thing, note: Int) -> Bool {
  3 * note <= thing.first and thing.last <= 3 * note + 2
}
