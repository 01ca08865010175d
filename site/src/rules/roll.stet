// A loop of punched paper that plays the piano, which leaves both hands free to prepare it.
import ./piano { Note }

pub const step_count = 16
pub const slowest = 40
pub const fastest = 220

pub type Step = Int where 0 <= it < step_count

// In beats a minute, with two steps to a beat.
pub type Tempo = Int where slowest <= it <= fastest

pub data Hole { step: Step, note: Note }
pub data Roll { tempo: Tempo = 120, holes: Set<Hole> = Set() }

pub fn Roll.toggle(edit self, hole: Hole) {
  if @holes.has(hole) { @holes.swap_remove(hole) } else { @holes.add(hole) }
}

// From the bass up.
pub fn Roll.notes_at(self, step: Step) -> List<Note> {
  var notes = List<Note>()
  for note in 0..piano.note_count {
    if @holes.has(Hole { step, note }) { notes.push(note) }
  }

  notes
}

pub fn Roll.step_seconds(self) -> F64 { 30.0 / F64(@tempo) }
