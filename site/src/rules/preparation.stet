// Everything that's in the piano. No other file can change it, so no two objects ever overlap.
import ./piano { StringId }
import ./things { Thing }

// Each object adds work to every sample of sound, so the tray has only this many.
pub const max_things = 48

pub type Refusal = overlaps(Thing) | tray_is_empty | not_in_piano

pub type Preparation { pub readonly things: List<Thing> }
  claim @things.size <= max_things
  claim are_apart(@things)

pub spec fn are_apart(things: [Thing]) -> Bool {
  every later in 0..things.size {
    every earlier in 0..later { not things[earlier].overlaps(things[later]) }
  }
}

pub fn Preparation.new() -> Preparation { Preparation { things: [] } }

// Puts a whole list in, or refuses it at the first object that doesn't fit.
pub fn Preparation.of(listed: [Thing]) -> Preparation fails Refusal {
  claim succeeds == (listed.size <= max_things and are_apart(listed))
  claim if succeeds { result.things == listed }

  var preparation = Preparation()
  for thing in listed { preparation.place(thing) }
  preparation
}

pub fn Preparation.place(edit self, thing: Thing) fails Refusal {
  spec is_free = every other in old @things { not other.overlaps(thing) }
  claim succeeds == (is_free and old @things.size < max_things)
  claim if fails { identical(self, old self) } else { @things == old @things + [thing] }

  if @obstacle(thing) is some(other) { fail Refusal.overlaps(other) }
  if @things.size == max_things { fail Refusal.tray_is_empty }
  @things.push(thing)
}

// An object is known by where it lies, since no other can be there.
pub fn Preparation.move(edit self, from: Thing, to: Thing) fails Refusal {
  spec is_free = every other in old @things { other == from or not other.overlaps(to) }
  claim succeeds == (is_free and old @things.has(from))
  claim if fails { identical(self, old self) }
  claim if succeeds {
    @things == (old @things).map(thing => if thing == from { to } else { thing })
  }

  position = @things.find(from) else fail Refusal.not_in_piano
  if @obstacle(to, lifted: from) is some(other) { fail Refusal.overlaps(other) }
  @things[position] = to
}

// Puts down an object that's either new, or was `lifted` from elsewhere in the piano.
pub fn Preparation.put(edit self, thing: Thing, lifted: Thing?) fails Refusal {
  spec is_free = every other in old @things { other == lifted or not other.overlaps(thing) }
  spec is_at_hand = if lifted is some(from) {
    old @things.has(from)
  } else {
    old @things.size < max_things
  }

  claim succeeds == (is_free and is_at_hand)
  claim if fails { identical(self, old self) }
  claim if succeeds {
    every other: Thing {
      @things.has(other) == (other == thing or (other != lifted and old @things.has(other)))
    }
  }

  if lifted is some(from) { @move(from, thing) } else { @place(thing) }
}

pub fn Preparation.remove(edit self, thing: Thing) {
  claim not @things.has(thing)
  claim every other: Thing {
    other == thing or @things.has(other) == old @things.has(other)
  }

  if @things.find(thing) is some(position) { _ = @things.remove(position) }
}

// The object that's in the way of `thing`, if any. One that has been `lifted` isn't in the way.
pub fn Preparation.obstacle(self, thing: Thing, lifted: Thing? = none) -> Thing? {
  @things.first_where(other => other != lifted and other.overlaps(thing))
}

// Where an object has gone, if moving it is all that has happened since `before`.
pub fn Preparation.new_place_of(self, thing: Thing, before: Preparation) -> Thing? {
  moved = try @things.get(try before.things.find(thing))
  if @things != before.things.map(other => if other == thing { moved } else { other }) {
    return none
  }

  if moved.kind == thing.kind { moved } else { none }
}

// The same object, slid along its strings to the nearest place that's free, if there is one.
pub fn Preparation.room_for(self, wanted: Thing) -> Thing? {
  claim if result is some(found) {
    (found.kind, found.first, found.last) == (wanted.kind, wanted.first, wanted.last)
      and every other in @things { not other.overlaps(found) }
  }

  claim if @obstacle(wanted) is none { result == wanted }

  for shift in 0..piano.longest_string {
    invariant shift == 0 or @obstacle(wanted) is not none

    for distance in [wanted.distance + shift, wanted.distance - shift] {
      slid = Thing.near(wanted.kind, wanted.first, wanted.width(), distance)
      if @obstacle(slid) is none { return slid }
    }
  }

  none
}

pub fn Refusal.reason(self) -> Text {
  match self {
    :overlaps(other) => "That would overlap the {other.kind.name} {other.place_text()}."
    :tray_is_empty => "The tray has only {max_things} objects, and they're all in the piano."
    :not_in_piano => "That object is no longer in the piano."
  }
}

spec fn covers(thing: Thing, string: Int, centimeter: Int) -> Bool {
  thing.first <= string <= thing.last and thing.distance - 3 <= centimeter < thing.distance + 3
}

// This says what overlapping means without relying on `overlaps`.
pub proof fn no_spot_is_covered_twice(preparation: Preparation, string: StringId, centimeter: Int) {
  claim every i, a in preparation.things {
    every j, b in preparation.things {
      i == j or not (covers(a, string, centimeter) and covers(b, string, centimeter))
    }
  }
}

// Nor is a place refused for nothing: objects that overlap really do cover one spot.
pub proof fn overlapping_objects_share_a_spot(a: Thing, b: Thing) {
  spec string = max(a.first, b.first)
  spec centimeter = max(a.distance, b.distance) - 3
  claim if a.overlaps(b) {
    covers(a, string, centimeter) and covers(b, string, centimeter)
  }
}
