// What lives on the audio thread. The page sends it requests, and draws what it reports.
import ../rules/piano { Note, SoftPedal }
import ../rules/preparation { Preparation }
import ../rules/things { Thing }
import ./instrument { Instrument }

// How long a key stays down after it's struck, in samples.
const key_travel = 6000

pub data Request {
  preparation: Preparation = Preparation(),
  pedal: SoftPedal = :up,
  strength: F64 = 0.7,
  hushes: Bool = false,
  notes: List<Note> = [],
}

pub data Report {
  is_sounding: Bool = false,
  shapes: Map<Int, List<F64>> = Map(),
  buzzing: List<Thing> = [],
  keys_down: List<Note> = [],
}

pub type Player {
  instrument: Instrument = Instrument(),
  latest: Request = Request {},
  // How much longer each key that's down will stay there.
  keys_down: Map<Note, Int> = Map(),
}

pub fn Player.new() -> Player { Player {} }

pub fn Player.answer(edit self, request: Request) -> Report {
  if request.preparation != @latest.preparation { @instrument.prepare(request.preparation) }
  if request.hushes { @instrument.hush() }
  @latest = request
  for note in request.notes { @strike(note) }

  Report {
    is_sounding: @instrument.is_sounding() or not @keys_down.is_empty(),
    shapes: @instrument.shapes(),
    buzzing: @instrument.buzzed(),
    keys_down: @keys_down.keys(),
  }
}

fn Player.strike(edit self, note: Note) {
  @instrument.strike(note, @latest.pedal, @latest.strength)
  @keys_down[note] = key_travel
}

// `block` starts silent, and its samples go left, right, left, right.
pub fn Player.fill(edit self, edit block: [F32]) {
  @instrument.play(edit block)
  frames = block.size / 2
  for _, edit samples in @keys_down { samples -= frames }
  @keys_down.retain((_, samples) => samples > 0)
}
