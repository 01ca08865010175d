// The way from the piano to the listener's ears.
import browser
import random
import ../sound/wire { sample_rate }

// This is a port so that a page test can be a browser that has no sound.
pub port Speakers {
  exist() -> Bool
}

pub data BrowserSpeakers {}

pub BrowserSpeakers is Speakers {
  fn exist(self) -> Bool { window.supports("AudioContext") }
}

pub var context: AudioContext? = none

// A browser allows sound only in answer to a click or a key, so call this from a handler.
pub fn switch_on() {
  if @context is none and Speakers.exist() { @context = AudioContext(sample_rate: sample_rate) }
  resume()
}

// A finger doesn't count as a click until it lifts, and a phone call suspends the sound too.
pub action resume() {
  overlap if running

  audio = @context else return
  await audio.resume() catch _ {}
}

// Plays a node in a small hall, with a limiter so that a forearm on the keys doesn't clip.
pub fn plug_in(audio: AudioContext, piano: AudioNode) {
  hall = ConvolverNode(audio, buffer: echoes(audio))
  distance = GainNode(audio, gain: 0.45)
  limiter = DynamicsCompressorNode(audio, threshold: -9.0, knee: 6.0, ratio: 20.0, attack: 0.001)
  volume = GainNode(audio, gain: 0.8)
  piano.connect(limiter)
  piano.connect(hall)
  hall.connect(distance)
  distance.connect(limiter)
  limiter.connect(volume)
  volume.connect(audio.destination)
}

// The hall's answer to a clap is noise that grows duller as it fades.
fn echoes(audio: AudioContext) -> AudioBuffer {
  size = 60_000
  buffer = audio.create_buffer(2, size, sample_rate)
  var noise = random.new(1940)
  for channel in 0..2 {
    var samples = List<F32>(), level = 0.0
    for i in 0..size {
      age = F64(i) / F64(size)
      level += (0.6 - 0.5 * age) * (2.0 * noise.float() - 1.0 - level)
      samples.push(F32(level * (-6.0 * age).exp()))
    }

    buffer.copy_to_channel(Float32Array(samples), channel)
  }

  buffer
}
