// The whole piano, making sound. Each voice is worked out by itself, and only while it's ringing.
import ../rules/piano { Note, SoftPedal }
import ../rules/preparation { Preparation }
import ../rules/things { Thing }
import ../rules/voices { Voice }
import ./fitting { Fitting }
import ./wire { Wire }

// A voice is stopped once it has been under this level for a tenth of a second.
const inaudible = 0.002
const patience = 4800

const volume = 0.035

type Part { voice: Voice, fittings: List<Fitting>, samples_left: Int }
  claim @fittings.map(fitted => fitted.thing) == @voice.things
  claim every thing in @voice.things { @voice.has(thing.first) and @voice.has(thing.last) }

pub type Instrument { wires: List<Wire>, parts: List<Part> }
  claim @wires.size == piano.string_count
  claim voices.share_out_the_strings(@parts.map(part => part.voice))

pub spec fn Instrument.voices(self) -> [Voice] { @parts.map(part => part.voice) }

pub fn Instrument.new() -> Instrument {
  claim voices.are_the_voices_of(Preparation(), result.voices())

  var wires = List<Wire>()
  for string in 0..piano.string_count { wires.push(Wire(string)) }
  parts = voices.voices(Preparation()).map(voice => Part { voice, fittings: [], samples_left: 0 })
  Instrument { wires, parts }
}

// Strings go on ringing as objects come and go, and so do the objects that haven't moved.
pub fn Instrument.prepare(edit self, prepared: Preparation) {
  claim voices.are_the_voices_of(prepared, @voices())

  // A string is damped by the objects that are on it now, and nothing else about it changes.
  claim every string, wire in old @wires {
    touching = prepared.things.filter(thing => thing.first <= string <= thing.last)
    identical(@wires[string], wire.with_drag(touching.sum(thing => fitting.drag_of(thing.kind))))
  }

  @parts = voices.voices(prepared).map(voice => Part {
    voice,
    fittings: voice.things.map(thing => @fitting_for(thing)),
    samples_left: @samples_left_in(voice),
  })

  for string in 0..piano.string_count {
    touching = prepared.things.filter(thing => thing.touches(string))
    @wires[string].set_drag(touching.sum(thing => fitting.drag_of(thing.kind)))
  }
}

fn Instrument.fitting_for(self, thing: Thing) -> Fitting {
  claim result.thing == thing

  for part in @parts {
    if part.fittings.first_where(fitted => fitted.thing == thing) is some(fitted) { return fitted }
  }

  Fitting(thing, @wires)
}

fn Instrument.samples_left_in(self, voice: Voice) -> Int {
  var most = 0
  for part in @parts {
    shares_a_string = part.voice.first <= voice.last and voice.first <= part.voice.last
    if shares_a_string { most = max(most, part.samples_left) }
  }

  most
}

// `strength` is from 0 to 1.
pub fn Instrument.strike(edit self, note: Note, pedal: SoftPedal, strength: F64) {
  spec first = 3 * note
  spec last = if pedal == :down { first + 1 } else { first + 2 }
  claim every string, wire in old @wires {
    identical(@wires[string], if first <= string <= last { wire.struck(strength) } else { wire })
  }

  // The voices of those strings are woken, and no others.
  claim @voices() == old @voices()
  claim identical(@parts, (old @parts).map(part => {
    is_struck = part.voice.first <= last and first <= part.voice.last
    if is_struck { Part { ..part, samples_left: patience } } else { part }
  }))

  for string in piano.struck_strings(note, pedal) {
    @wires[string].strike(strength)
    for edit part in @parts {
      if part.voice.has(string) { part.samples_left = patience }
    }
  }
}

pub fn Instrument.hush(edit self) {
  claim @voices() == old @voices()
  claim every part in @parts { part.samples_left == 0 }

  for edit part in @parts { part.stop(edit @wires[part.voice.first..=part.voice.last]) }
}

pub fn Instrument.is_sounding(self) -> Bool { @parts.any(part => part.samples_left > 0) }

// The shape of each string that's moving.
pub fn Instrument.shapes(self) -> Map<Int, List<F64>> {
  var moving = Map<Int, List<F64>>()
  for part in @parts {
    if part.samples_left <= 0 { continue }
    for string in part.voice.first..=part.voice.last {
      shape = @wires[string].shape()
      if shape.any(swing => swing != 0.0) { moving[string] = shape }
    }
  }

  moving
}

pub fn Instrument.buzzing(self) -> List<Thing> {
  var papers = List<Thing>()
  for part in @parts {
    for fitted in part.fittings {
      if fitted.is_buzzing() { papers.push(fitted.thing) }
    }
  }

  papers
}

// Adds the next stretch of sound to `block`, whose samples go left, right, left, right.
pub fn Instrument.play(edit self, edit block: [F32]) {
  claim @voices() == old @voices()

  // Each voice ends up just as it would have if there were nothing else in the piano.
  claim every i, part in old @parts {
    has_played_alone(part, old @wires, @parts[i], @wires, block.size / 2)
  }

  for done, edit part in @parts {
    // The voices that have played haven't touched the strings of those still to come.
    invariant every i in done..@parts.size {
      identical((old @parts)[i].strings_in(@wires), (old @parts)[i].strings_in(old @wires))
    }

    if part.samples_left > 0 {
      part.play(edit @wires[part.voice.first..=part.voice.last], edit block)
    }

    prove has_played_alone((old @parts)[done], old @wires, part, @wires, block.size / 2)
  }
}

spec fn Part.strings_in(self, wires: [Wire]) -> [Wire] {
  if @voice.last < wires.size { wires[@voice.first..=@voice.last] } else { [] }
}

spec fn has_played_alone(was: Part, before: [Wire], now: Part, after: [Wire], frames: Int) -> Bool {
  require 0 <= frames <= Int.max_value()

  alone = played_alone(was, was.strings_in(before), frames)
  identical(now, alone.0) and identical(was.strings_in(after), alone.1)
}

// Only claims call this. It's given no other voice's strings, objects or sound.
fn played_alone(take part: Part, take wires: List<Wire>, frames: Int) -> (Part, List<Wire>) {
  if part.samples_left <= 0 { return (part, wires) }
  for _ in 0..frames { _ = part.next_sample(edit wires) }
  if part.samples_left <= 0 { part.stop(edit wires) }
  (part, wires)
}

// From here on, `wires` are just this voice's strings.
fn Part.play(edit self, edit wires: [Wire], edit block: [F32]) {
  require @samples_left > 0
  spec alone = played_alone(old self, old wires, block.size / 2)
  claim identical(self, alone.0) and identical(wires, alone.1)
  claim @voice == old @voice

  // The bass is on the player's left.
  right = 0.25 + 0.25 * F64(@voice.first + @voice.last) / F64(piano.string_count - 1)
  for frame in 0..block.size / 2 {
    invariant identical(
      self,
      played_alone.given(old self, old wires, block.size / 2).after(frame).part,
    )
    invariant identical(
      wires,
      played_alone.given(old self, old wires, block.size / 2).after(frame).wires,
    )

    sample = @next_sample(edit wires)
    block[2 * frame] += F32(sample * volume * (1.0 - right))
    block[2 * frame + 1] += F32(sample * volume * right)
  }

  if @samples_left <= 0 { @stop(edit wires) }
}

fn Part.next_sample(edit self, edit wires: [Wire]) -> F64 {
  claim @voice == old @voice

  var sample = 0.0
  for edit fitted in @fittings { sample += fitted.act(edit wires, @voice.first) }
  for edit wire in wires { sample += wire.advance() }
  @samples_left = if sample.abs() > inaudible { patience } else { max(@samples_left, 1) - 1 }
  sample
}

fn Part.stop(edit self, edit wires: [Wire]) {
  @samples_left = 0
  for edit fitted in @fittings { fitted.stop() }
  for edit wire in wires { wire.stop() }
}
