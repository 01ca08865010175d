// Playing the piano, and what it's doing as a result.
import browser
import sound
import ../rules/piano { Note }
import ../sound/player { Player, Report, Request }
import ../sound/wire { sample_rate }
import ./setup
import ./speakers

pub var report = Report {}
pub var is_mute = false

var has_begun = false
var is_request_due = false
var notes: List<Note> = []

pub fn strike(note: Note) {
  if not @notes.has(note) { @notes.push(note) }
  wake()
}

fn wake() {
  speakers.switch_on()
  @has_begun = true
  @is_request_due = true
}

fn next_request() -> Request {
  await until @is_request_due
  @is_request_due = false
  Request { preparation: setup.preparation, notes: replace(edit @notes, []) }
}

task perform {
  run while @has_begun

  if speakers.context is some(audio) { await perform_aloud(audio) }
  @is_mute = true
  await mime()
}

// Returns only if the audio thread can't be used, as on a page with no https.
fn perform_aloud(audio: AudioContext) {
  var (node, kept) = await sound.keep(audio, () => Player(), Player.fill, channels: 2) else return
  speakers.plug_in(audio, node)
  loop {
    request = await next_request()
    @report = await kept.run((edit it) => it.answer(request))
  }
}

// With no sound, the same piano runs here, so that its strings still move.
fn mime() {
  frames = (sample_rate / 60.0).to_int_clamped()
  var silent = Player()
  loop {
    @report = silent.answer(await next_request())
    var block = List.filled(2 * frames, F32(0.0))
    silent.fill(edit block)
  }
}

task watch {
  run while @report.is_sounding

  loop {
    _ = await Window.next_frame()
    @is_request_due = true
  }
}
