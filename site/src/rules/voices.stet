// Which strings are linked, and so which objects each one can feel.
import ./piano { Note, SoftPedal, StringId }
import ./preparation { Preparation }
import ./things { Thing }

// A run of neighboring strings that objects join together, with those objects. A string that's
// joined to nothing is a voice by itself.
pub data Voice { first: StringId, last: StringId, things: List<Thing> } where first <= last

pub fn Voice.has(self, string: StringId) -> Bool { @first <= string <= @last }

fn is_joined_to_next(prepared: Preparation, string: Int) -> Bool {
  claim result == (any thing in prepared.things {
    thing.first <= string <= thing.last and thing.first <= string + 1 <= thing.last
  })

  prepared.things.any(thing => thing.first <= string < thing.last)
}

pub fn voice_of(prepared: Preparation, string: StringId) -> Voice {
  claim result.has(string)

  // An object lies across each gap inside the voice, and none lies across either of its edges.
  claim every gap in result.first..result.last { is_joined_to_next(prepared, gap) }
  claim not is_joined_to_next(prepared, result.first - 1)
  claim not is_joined_to_next(prepared, result.last)

  // It has just the objects that touch one of its strings, and none of those reaches outside it.
  claim every thing in result.things { result.has(thing.first) and result.has(thing.last) }
  claim result.things
    == prepared.things.filter(thing => thing.first <= result.last and result.first <= thing.last)

  var first = string, last = string
  while is_joined_to_next(prepared, first - 1) { first -= 1 }
  while is_joined_to_next(prepared, last) { last += 1 }
  things = prepared.things.filter(thing => thing.first <= last and first <= thing.last)
  Voice { first, last, things }
}

// Putting an object in, or taking it out again, changes no voice whose strings it doesn't touch.
pub proof fn other_voices_are_left_alone(
  without: Preparation,
  with_it: Preparation,
  thing: Thing,
  string: StringId,
) {
  require with_it.things == without.things + [thing]

  spec voice = voice_of(without, string)
  claim if thing.last < voice.first or voice.last < thing.first {
    voice_of(with_it, string) == voice
  }

  // The new object lies across no gap in this voice or at its edges, so the edges stay put.
  if thing.last < voice.first or voice.last < thing.first {
    prove every gap in (voice.first - 1)..=voice.last {
      is_joined_to_next(with_it, gap) == is_joined_to_next(without, gap)
    }
  }
}

// Each string is in exactly one of these.
pub spec fn share_out_the_strings(listed: [Voice]) -> Bool {
  (every string in 0..piano.string_count {
    any voice in listed { voice.has(string) }
  })
    and every later in 0..listed.size {
      every earlier in 0..later { listed[earlier].last < listed[later].first }
    }
}

pub spec fn are_the_voices_of(prepared: Preparation, listed: [Voice]) -> Bool {
  share_out_the_strings(listed)
    and every voice in listed { voice == voice_of(prepared, voice.first) }
}

// Every voice, from the bass up.
pub fn voices(prepared: Preparation) -> List<Voice> {
  claim are_the_voices_of(prepared, result)

  var found = List<Voice>(), string = 0
  while string < piano.string_count {
    voice = voice_of(prepared, string)
    string = voice.last + 1
    found.push(voice)
  }

  found
}

// The objects that a key sets moving, whether they're on a struck string or linked to one.
pub fn things_heard(prepared: Preparation, note: Note, pedal: SoftPedal) -> List<Thing> {
  sounding = piano.struck_strings(note, pedal).map(string => voice_of(prepared, string))
  prepared.things.filter(thing => sounding.any(voice => voice.has(thing.first)))
}
