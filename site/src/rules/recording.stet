// Where the keys of a take land on the roll.
import ./piano { Note }
import ./roll { Hole, Length, Tempo }

// Four beats.
pub const count_in_steps = 8

// A take counts its steps from 0 at step 1, and goes on counting when the roll comes round again.
pub data Landing { count: Int, note: Note } where count >= 0

// Where a key lands if it's played at `time` after step 1 began. That's nowhere, for most of the
// count-in.
pub fn landing_at(time: Duration, tempo: Tempo, note: Note) -> Landing? {
  // A step lasts 30 s divided by the tempo, so at this scale each is 30 million long.
  spec at = time.micros() * tempo
  claim (result is none) == (at < -15_000_000)
  claim if result is some(landing) {
    landing.note == note and -15_000_000 <= at - landing.count * 30_000_000 < 15_000_000
  }

  count = (time.micros() * tempo + 15_000_000).floor_div(30_000_000)
  if count < 0 { none } else { Landing { count, note } }
}

pub fn Landing.hole(self, length: Length) -> Hole { Hole { step: @count % length, note: @note } }
