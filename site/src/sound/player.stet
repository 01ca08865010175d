// What lives on the audio thread. The page sends it requests, and draws what it reports.
// A panic there would silence the piano until the page was reloaded.
import math { tau }
import ../rules/piano { Note }
import ../rules/preparation { Preparation }
import ../rules/recording { StepCount, count_in_steps }
import ../rules/roll { Hole, Mark, Punch, Roll, Step }
import ../rules/things { Thing }
import ../rules/voices
import ./instrument { Instrument }
import ./wire { sample_rate }

// How long a key stays down after it's struck, in samples.
const key_travel = 6000

// The metronome, which is a short, high blip in both ears.
fn click() -> List<F32> {
  List.filled_by(2400, i => {
    seconds = F64(i / 2) / sample_rate
    F32(0.3 * (tau * 1900.0 * seconds).sin() * (-seconds / 0.004).exp())
  })
}

// A key that was pressed, with the pedal and the touch as they were at that moment. If it's being
// recorded, it says where in the take it has been punched.
pub data Stroke { note: Note, mark: Mark, recorded_at: StepCount? = none }

// Takes are numbered, so that one which follows straight after another has its own count-in.
pub type Motion = stopped | playing | recording(take_number: Int)

pub data Request {
  preparation: Preparation = Preparation(),
  hushes: Bool = false,
  strokes: List<Stroke> = [],
  // A request goes at every frame, and a roll can be large, so it's sent only when it has changed.
  new_roll: Roll? = none,
  motion: Motion = :stopped,
  // How the roll's plain holes are struck.
  plain: Mark = Mark { touch: 70, pedal: :up },
}

pub data Report {
  is_sounding: Bool = false,
  shapes: Map<Int, List<F64>> = Map(),
  buzzing: List<Thing> = [],
  keys_down: List<Note> = [],
  step: Step? = none,
  // While recording, how long it is since step 1 first began. That's negative in the count-in.
  take_time: Duration? = none,
}

pub type Player {
  instrument: Instrument = Instrument(),
  latest: Request = Request {},
  roll: Roll = Roll(),
  // How much longer each key that's down will stay there.
  keys_down: Map<Note, Int> = Map(),
  step: Step? = none,
  samples_to_next_step: F64 = 0.0,
  // The next step's StepCount, except that it's negative in the count-in.
  count: Int = 0,
  // Keys that were played ahead of their steps, which mustn't strike them again.
  played_ahead: List<Stroke> = [],
  // What no string is playing: a click, or the end of a sound that has been hushed.
  tail: List<F32> = [],
}
  // The piano that's heard has just the objects that were last asked for.
  claim voices.are_the_voices_of(@latest.preparation, @instrument.voices())

pub fn Player.new() -> Player { Player {} }

pub fn Player.answer(edit self, request: Request) -> Report {
  claim never panics
  claim identical(@latest, request)
  claim identical(@roll, request.new_roll else old @roll)

  // Each stroke is played once, with its own pedal and touch.
  claim Instrument.strike.calls.size == request.strokes.size
  claim before Instrument.strike(_, note, pedal, strength) {
    request.strokes.get(Instrument.strike.calls.size) is some(stroke)
      and (note, pedal) == (stroke.note, stroke.mark.pedal)
      and identical(strength, F64(stroke.mark.touch) / 100.0)
  }

  if request.motion != @latest.motion { @rewind(request.motion) }
  if request.preparation != @latest.preparation { @instrument.prepare(request.preparation) }
  @latest = request
  if request.hushes { @hush() }
  if request.new_roll is some(changed) { @roll = changed }
  @played_ahead.extend(request.strokes.filter(stroke => stroke.recorded_at is not none))
  for stroke in request.strokes { @strike(stroke) }

  Report {
    is_sounding: @instrument.is_sounding()
      or not @keys_down.is_empty()
      or request.motion != :stopped,
    shapes: @instrument.shapes(),
    buzzing: @instrument.buzzing(),
    keys_down: @keys_down.keys(),
    step: @step,
    take_time: if request.motion is :recording(_) { @take_time() } else { none },
  }
}

fn Player.rewind(edit self, motion: Motion) {
  (@step, @samples_to_next_step) = (none, 0.0)
  @count = if motion is :recording(_) { -count_in_steps } else { 0 }
  @played_ahead.clear()
}

fn Player.take_time(self) -> Duration? {
  Duration.from_float_seconds(
    F64(@count) * @roll.step_seconds() - @samples_to_next_step / sample_rate
  )
}

// Stopping dead would click, so this keeps the next few milliseconds and fades them out.
fn Player.hush(edit self) {
  size = 768
  @tail = List.filled(size, F32(0.0))
  @instrument.play(edit @tail)
  for i, edit sample in @tail { sample *= F32(1.0 - F64(i) / F64(size)) }
  @instrument.hush()
}

fn Player.strike(edit self, stroke: Stroke) {
  @instrument.strike(stroke.note, stroke.mark.pedal, F64(stroke.mark.touch) / 100.0)
  @keys_down[stroke.note] = key_travel
}

// `block` starts silent, and its samples go left, right, left, right.
pub fn Player.fill(edit self, edit block: [F32]) {
  claim never panics

  // The roll strikes only its step's holes. A marked one has its own touch and pedal, just as a key
  // does, and a plain one has the latest.
  claim before Instrument.strike(_, note, pedal, strength) {
    old @latest.motion != :stopped
      and (old @roll).punch_at(Hole { step: (old self).next_step(), note }) is some(punch)
      and match punch {
        :marked(mark) => pedal == mark.pedal and identical(strength, F64(mark.touch) / 100.0)
        :plain => pedal == old @latest.plain.pedal
          and identical(strength, F64(old @latest.plain.touch) / 100.0)
      }
  }

  // Nothing is struck in the count-in, and nor is a key that was played ahead of this step.
  claim before Instrument.strike(_, note, _, _) {
    old @count >= 0
      and not (old @played_ahead).any(key => key.recorded_at == old @count and key.note == note)
  }

  frames = block.size / 2
  @turn_roll(frames)
  @instrument.play(edit block)
  fading = min(block.size, @tail.size)
  for i in 0..fading { block[i] += @tail[i] }
  @tail.remove_range(0, fading)
  @keys_down.retain((_, samples) => samples > frames)
  for _, edit samples in @keys_down { samples -= frames }
}

// The roll is timed by counting samples, so it keeps its rhythm however busy the page is.
fn Player.turn_roll(edit self, frames: Int) {
  if @latest.motion == :stopped { return }
  if @samples_to_next_step <= 0.0 {
    if @latest.motion is :recording(_) and @count.floor_mod(2) == 0 { @tail = click() }
    if @count >= 0 { @play_step() }

    // No roll plays long enough to reach the cap, but this thread is proved never to panic.
    @count.increment_capped()
    @samples_to_next_step += @roll.step_seconds() * sample_rate
  }

  @samples_to_next_step -= F64(frames)
}

fn Player.play_step(edit self) {
  (step, count) = (@next_step(), copy @count)
  for (note, punch) in @roll.holes_at(step) {
    if @played_ahead.any(key => key.recorded_at == count and key.note == note) { continue }
    @strike(Stroke { note, mark: punch.mark_or(@latest.plain) })
  }

  @step = step
  @played_ahead.retain(key => key.recorded_at is some(at) and at > count)
}

// The roll may have been shortened since the last step.
fn Player.next_step(self) -> Step {
  if @step is some(last) and last + 1 < @roll.length() { last + 1 } else { 0 }
}
