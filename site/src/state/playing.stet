// Playing the piano, and what it's doing as a result.
import browser
import sound
import ../rules/piano { Note, SoftPedal, Touch }
import ../rules/roll { Mark, Punch, Roll }
import ../sound/player { Player, Report, Request, Stroke }
import ../sound/wire { sample_rate }
import ./hand
import ./setup
import ./speakers

pub var report = Report {}
pub var is_mute = false
pub var is_rolling = false
pub var latest_note: Note = 12

pub var touch: Touch = 70

// A click latches the pedal. Shift holds it down only for as long as the key is held.
var is_pedal_latched = false
var is_pedal_held = false
pub live pedal = if @is_pedal_latched or @is_pedal_held { SoftPedal.down } else { SoftPedal.up }

// How a key or a plain hole would be struck now.
live mark = Mark { touch: @touch, pedal: @pedal }

var has_begun = false
var is_request_due = false
var frame_time = 0.0
var strokes: List<Stroke> = []
var hushes = false
var sent_roll = Roll()
live is_roll_new = setup.punched != @sent_roll

// A stroke may have to wait while the sound starts, so it takes its pedal and touch along.
pub fn strike(note: Note, punch: Punch = :plain) {
  @strokes.push(Stroke { note, mark: punch.mark_or(@mark) })
  @latest_note = note
  wake()
}

pub fn toggle_roll() {
  @is_rolling = not @is_rolling
  wake()
}

pub fn hush() {
  @is_rolling = false
  damp_strings()
}

pub fn damp_strings() {
  @strokes.clear()
  @hushes = true
  @is_request_due = true
}

pub fn set_touch(percent: Touch) { @touch = percent }
pub fn toggle_pedal() { @is_pedal_latched = not @is_pedal_latched }
pub fn hold_pedal(is_held: Bool) { @is_pedal_held = is_held }

// A key that's let go in another window is never reported.
task release_pedal {
  loop {
    await Window.wait_for(["blur"])
    @is_pedal_held = false
  }
}

fn wake() {
  speakers.switch_on()
  @has_begun = true
  @is_request_due = true
}

fn next_request() -> Request {
  await until @is_request_due
  @is_request_due = false
  new_roll = if @is_roll_new { some(setup.punched) } else { none }
  if new_roll is some(changed) { @sent_roll = changed }
  Request {
    preparation: hand.preview,
    plain: @mark,
    hushes: replace(edit @hushes, false),
    strokes: replace(edit @strokes, []),
    new_roll,
    motion: if @is_rolling { :playing } else { :stopped },
  }
}

task perform {
  run while @has_begun

  if speakers.context is some(audio) { await perform_aloud(audio) }
  @is_mute = true
  await mime()
}

// Returns only if the audio thread can't be used, as on a page with no https.
fn perform_aloud(audio: AudioContext) {
  var (node, kept) = await sound.keep(audio, () => Player(), Player.fill, channels: 2) else return
  speakers.plug_in(audio, node)
  loop {
    request = await next_request()
    @report = await kept.run((edit it) => it.answer(request))
  }
}

// With no sound, the same piano runs here, so that its strings still move.
fn mime() {
  var silent = Player(), last_time = @frame_time
  loop {
    request = await next_request()

    // A piano that's idle or hidden gets no frames, so a long gap counts as a short one.
    seconds = min(@frame_time - last_time, 50.0) / 1000.0
    last_time = @frame_time
    var block = List.filled(2 * (seconds * sample_rate).to_int_clamped(), F32(0.0))
    silent.fill(edit block)
    @report = silent.answer(request)
  }
}

// While anything is moving, the picture asks for a new report at each frame.
task watch {
  run while @report.is_sounding

  loop {
    @frame_time = await Window.next_frame()
    @is_request_due = true
  }
}

// A hidden tab gets no frames, but its roll plays on, and has to hear of these changes too.
task send_changes {
  restart on @pedal, setup.current

  @is_request_due = true
}
