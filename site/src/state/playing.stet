// Playing the piano, and what it's doing as a result.
import browser
import sound
import ../rules/piano { Note, Touch }
import ../rules/roll { Mark, Punch, Roll }
import ../sound/player { Player, Report, Request, Stroke }
import ../sound/wire { sample_rate }
import ./hand
import ./pedal
import ./setup
import ./speakers
import ./transport

pub var report = Report {}
pub var is_mute = false
pub var latest_note: Note = 12

pub live beats_to_go = count_down()

fn count_down() -> Int? {
  time = try @report.take_time
  if not transport.is_recording or time >= 0s { return none }
  (-time.micros() * setup.punched.tempo).ceil_div(60_000_000)
}

pub var touch: Touch = 70

// How a key or a plain hole would be struck now.
live mark = Mark { touch: @touch, pedal: pedal.position }

var has_begun = false
var is_request_due = false
var strokes: List<Stroke> = []
var hushes = false
var sent_roll = Roll()
live is_roll_new = setup.punched != @sent_roll

// The page sounds a note by itself, which is never recorded.
pub fn strike(note: Note, punch: Punch = :plain) {
  send(Stroke { note, mark: punch.mark_or(@mark) })
}

// Someone has played a key. It goes by its event's time, since a busy page may hear of it late.
pub fn play_key(note: Note, time_stamp: F64) {
  recorded_at = transport.record(note, @mark, time_stamp)
  send(Stroke { note, mark: @mark, recorded_at })
}

// A stroke may have to wait while the sound starts, so it takes its pedal and touch along.
fn send(stroke: Stroke) {
  @strokes.push(stroke)
  @latest_note = stroke.note
  wake()
}

pub fn toggle_roll() {
  transport.toggle_roll()
  wake()
}

pub fn toggle_recording() {
  transport.toggle_recording()
  wake()
}

pub fn hush() {
  transport.stop()
  damp_strings()
}

pub fn damp_strings() {
  @strokes.clear()
  @hushes = true
  @is_request_due = true
}

pub fn set_touch(percent: Touch) { @touch = percent }

fn wake() {
  speakers.switch_on()
  @has_begun = true
  @is_request_due = true
}

fn next_request() -> Request {
  await until @is_request_due
  @is_request_due = false
  new_roll = if @is_roll_new { some(setup.punched) } else { none }
  if new_roll is some(changed) { @sent_roll = changed }
  Request {
    preparation: hand.preview,
    plain: @mark,
    hushes: replace(edit @hushes, false),
    strokes: replace(edit @strokes, []),
    new_roll,
    motion: transport.motion,
  }
}

// The player answers at once, but a busy page may get the answer late, so it's timed by its
// request.
fn hear(answer: Report, request: Request, asked_at: F64) {
  @report = answer
  if request.motion == transport.motion and answer.take_time is some(time) {
    transport.keep_time(time, asked_at)
  }
}

task perform {
  run while @has_begun

  if speakers.context is some(audio) { await perform_aloud(audio) }
  @is_mute = true
  await mime()
}

// Returns only if the audio thread can't be used, as on a page with no https.
fn perform_aloud(audio: AudioContext) {
  var (node, kept) = await sound.keep(audio, () => Player(), Player.fill, channels: 2) else return
  speakers.plug_in(audio, node)
  loop {
    request = await next_request()
    now = window.performance.now()
    hear(await kept.run((edit it) => it.answer(request)), request, now)
  }
}

// With no sound, the same piano runs here, so that its strings still move.
fn mime() {
  var silent = Player(), last_time = window.performance.now()
  loop {
    request = await next_request()
    now = window.performance.now()

    // A piano that's idle or hidden gets no frames, so a long gap counts as a short one.
    seconds = min(now - last_time, 50.0) / 1000.0
    last_time = now
    var block = List.filled(2 * (seconds * sample_rate).round().to_int_clamped(), F32(0.0))
    silent.fill(edit block)
    hear(silent.answer(request), request, now)
  }
}

// While anything is moving, the picture asks for a new report at each frame.
task watch {
  run while @report.is_sounding

  loop {
    _ = await Window.next_frame()
    @is_request_due = true
  }
}

// A hidden tab gets no frames, but its roll plays on, and has to hear of these changes too.
task send_changes {
  restart on pedal.position, transport.motion, setup.current

  @is_request_due = true
}
