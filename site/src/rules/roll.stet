// A loop of punched paper that plays the piano, which leaves both hands free to prepare it.
import ./piano { Note, SoftPedal, Touch }

pub const usual_length = 16
pub const max_length = 256
pub const slowest = 40
pub const fastest = 220

pub type Length = Int where 1 <= it <= max_length
pub type Step = Int where 0 <= it < max_length

// A length is typed in the same way, and refused in the same words, in its field and in a chart.
pub fn parse_length(text: Str) -> Length? { Length.of(try text.trim().to_int()) }
pub const length_advice: Text = "The length should be from 1 to {max_length} steps."

// In beats a minute, with two steps to a beat.
pub type Tempo = Int where slowest <= it <= fastest

pub data Hole { step: Step, note: Note }

// How a note is struck. A plain hole has no mark of its own, so it follows the slider and the
// pedal.
pub data Mark { touch: Touch, pedal: SoftPedal }
pub type Punch = plain | marked(Mark)

pub fn Punch.mark_or(self, plain: Mark) -> Mark {
  if self is :marked(own) { own } else { plain }
}

// The holes at one step, which are struck together.
pub type Chord = Map<Note, Punch>

pub type Roll { pub tempo: Tempo = 120, pub readonly chords: List<Chord> }
  claim 1 <= @chords.size <= max_length

pub fn Roll.new(length: Length = usual_length) -> Roll {
  Roll { chords: List.filled(length, Map()) }
}

pub fn Roll.length(self) -> Length { @chords.size }
pub fn Roll.is_blank(self) -> Bool { @chords.all(chord => chord.is_empty()) }

pub fn Roll.punch_at(self, hole: Hole) -> Punch? {
  if hole.step < @chords.size { @chords[hole.step].get(hole.note) } else { none }
}

// Shortening the roll removes its later holes.
pub fn Roll.set_length(edit self, length: Length) {
  claim @length() == length and @tempo == old @tempo
  claim every hole: Hole {
    @punch_at(hole) == if hole.step < length { (old self).punch_at(hole) } else { none }
  }

  if length < @chords.size {
    @chords.truncate(length)
  } else {
    @chords.grow_by(length - @chords.size, Map())
  }
}

pub fn Roll.blank(edit self) { @chords.fill(Map()) }

// Past the roll's end, which another tab may just have moved, there's no paper to punch.
pub fn Roll.punch(edit self, hole: Hole, punch: Punch) {
  claim @length() == old @length() and @tempo == old @tempo
  claim every other: Hole {
    @punch_at(other)
      == if other == hole and hole.step < @length() {
        some(punch)
      } else {
        (old self).punch_at(other)
      }
  }

  if hole.step < @chords.size { @chords[hole.step][hole.note] = punch }
}

// Punches a hole, or fills it if it's already just like that.
pub fn Roll.toggle(edit self, hole: Hole, punch: Punch) {
  if @punch_at(hole) == punch {
    @chords[hole.step].swap_remove(hole.note)
  } else {
    @punch(hole, punch)
  }
}

// From the bass up.
pub fn Roll.holes_at(self, step: Step) -> List<(Note, Punch)> {
  claim every found in result { @punch_at(Hole { step, note: found.0 }) == found.1 }

  var holes = List<(Note, Punch)>()
  for note in 0..piano.note_count {
    if @punch_at(Hole { step, note }) is some(punch) { holes.push((note, punch)) }
  }

  holes
}

pub fn Roll.step_seconds(self) -> F64 { 30.0 / F64(@tempo) }
