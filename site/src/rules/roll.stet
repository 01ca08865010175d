// A loop of punched paper that plays the piano, which leaves both hands free to prepare it.
import ./piano { Note }

pub const usual_length = 16
pub const max_length = 256
pub const slowest = 40
pub const fastest = 220

pub type Length = Int where 1 <= it <= max_length
pub type Step = Int where 0 <= it < max_length

// In beats a minute, with two steps to a beat.
pub type Tempo = Int where slowest <= it <= fastest

pub data Hole { step: Step, note: Note }

// The holes at one step.
pub type Row = Set<Note>

pub type Roll { pub tempo: Tempo = 120, pub readonly rows: List<Row> }
  claim 1 <= @rows.size <= max_length

pub fn Roll.new(length: Length = usual_length) -> Roll { Roll { rows: List.filled(length, Set()) } }

pub fn Roll.length(self) -> Length { @rows.size }
pub fn Roll.is_blank(self) -> Bool { @rows.all(row => row.is_empty()) }
pub fn Roll.has(self, hole: Hole) -> Bool { hole.step < @rows.size and @rows[hole.step].has(hole.note) }

// Shortening the roll removes its later holes.
pub fn Roll.set_length(edit self, length: Length) {
  if length < @rows.size { @rows.truncate(length) } else { @rows.grow_by(length - @rows.size, Set()) }
}

pub fn Roll.blank(edit self) { @rows.fill(Set()) }

// Past the roll's end, which another tab may just have moved, there's no paper to punch.
pub fn Roll.punch(edit self, hole: Hole) {
  if hole.step < @rows.size { @rows[hole.step].add(hole.note) }
}

pub fn Roll.toggle(edit self, hole: Hole) {
  if @has(hole) { @rows[hole.step].swap_remove(hole.note) } else { @punch(hole) }
}

// From the bass up.
pub fn Roll.notes_at(self, step: Step) -> List<Note> {
  var notes = List<Note>()
  for note in 0..piano.note_count {
    if @has(Hole { step, note }) { notes.push(note) }
  }

  notes
}

pub fn Roll.step_seconds(self) -> F64 { 30.0 / F64(@tempo) }
