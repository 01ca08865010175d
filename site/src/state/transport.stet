// Whether the roll is stopped, playing or recording, and all that the page knows of a take.
import ../rules/piano { Note }
import ../rules/recording { StepCount }
import ../rules/roll { Mark }
import ../sound/player { Motion }
import ./setup

data Take {
  number: Int,
  // When its step 1 began or will begin, in milliseconds on the clock that events use. The player
  // keeps the time, so this is set again by each of its reports.
  step_one_at: F64? = none,
}

type Transport = stopped | playing | recording(Take)

var transport: Transport = :stopped
var takes_begun = 0

pub live is_rolling = @transport is not :stopped
pub live is_recording = @transport is :recording(_)

// What the player is told.
pub live motion: Motion = match @transport {
  :stopped => :stopped
  :playing => :playing
  :recording(current) => :recording(current.number)
}

pub fn stop() { @transport = :stopped }

pub fn toggle_roll() {
  @transport = if @is_rolling { :stopped } else { :playing }
}

pub fn toggle_recording() {
  if @is_recording { return stop() }

  // A save that this tab missed would otherwise end the take at its first key.
  setup.catch_up()
  @takes_begun += 1
  @transport = :recording(Take { number: @takes_begun })
}

// The roll stops with a take, but one that's only playing goes on.
pub fn end_take() {
  if @is_recording { stop() }
}

// The player has said how far the take had got at `time_stamp`.
pub fn keep_time(take_time: Duration, time_stamp: F64) {
  if edit @transport is :recording(current) {
    current.step_one_at = time_stamp - 1000.0 * take_time.float_seconds()
  }
}

// Punches a key that was played at `time_stamp`, and says where. That's nowhere outside a take,
// and for most of its count-in.
pub fn record(note: Note, mark: Mark, time_stamp: F64) -> StepCount? {
  :recording(current) = @transport else return none
  time = try Duration.from_float_seconds((time_stamp - try current.step_one_at) / 1000.0)
  count = try recording.count_at(time, setup.punched.tempo)

  // If this finds another tab's work, that ends the take.
  setup.catch_up()
  if not @is_recording { return none }
  setup.change_in(:recording(current.number), it => recording.record(edit it, count, note, mark))
  count
}
