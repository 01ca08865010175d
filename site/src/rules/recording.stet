// Where the keys of a take are punched on the roll.
import ./chart { Chart }
import ./piano { Note }
import ./roll { Hole, Mark, Punch, Tempo }

// Four beats.
pub const count_in_steps = 8

// A take counts its steps from 0 at step 1, and goes on counting when the roll comes round again.
pub type StepCount = Int where it >= 0

// The step for a key that's played at `time` after step 1 began. There's none for most of the
// count-in.
pub fn count_at(time: Duration, tempo: Tempo) -> StepCount? {
  // A step lasts 30 s divided by the tempo, so at this scale each is 30 million long.
  spec at = time.micros() * tempo
  claim (result is none) == (at < -15_000_000)
  claim if result is some(count) { -15_000_000 <= at - count * 30_000_000 < 15_000_000 }

  StepCount.of((time.micros() * tempo + 15_000_000).floor_div(30_000_000))
}

// Recording changes no object, and no hole but the one that was played.
pub fn record(edit chart: Chart, count: StepCount, note: Note, mark: Mark) {
  spec played = Hole { step: count % old chart.roll.length(), note }
  claim identical(chart.preparation, old chart.preparation) and chart.title == old chart.title
  claim chart.roll.length() == old chart.roll.length() and chart.roll.tempo == old chart.roll.tempo
  claim chart.roll.punch_at(played) == Punch.marked(mark)
  claim every other: Hole {
    other == played or chart.roll.punch_at(other) == (old chart.roll).punch_at(other)
  }

  chart.roll.punch(Hole { step: count % chart.roll.length(), note }, :marked(mark))
}
