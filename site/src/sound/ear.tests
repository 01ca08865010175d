// Ways for tests to listen.
import math { tau }

const rate = 48_000.0

// The part of a recording between two times, in seconds.
pub fn between(sound: [F64], from: F64, to: F64) -> [F64] {
  sound[(from * rate).to_int_clamped()..(to * rate).to_int_clamped()]
}

pub fn loudness(sound: [F64]) -> F64 { (math.dot(sound, sound) / F64(sound.size)).sqrt() }

// The amplitude of one frequency.
pub fn strength_at(sound: [F64], hertz: F64) -> F64 {
  var along = 0.0, across = 0.0
  for i, sample in sound {
    faded = sample * (1.0 - (tau * F64(i) / F64(sound.size)).cos())
    angle = tau * (hertz * F64(i) / rate).floor_mod(1.0)
    along += faded * angle.cos()
    across += faded * angle.sin()
  }

  2.0 * along.hypot(across) / F64(sound.size)
}

// The share of a sound's power that's in the first eight harmonics of a pitch.
pub fn harmonic_share(sound: [F64], pitch: F64) -> F64 {
  var power = 0.0
  for harmonic in 1..=8 {
    power += strength_at(sound, pitch * F64(harmonic)).powi(2) / 2.0
  }

  power / loudness(sound).powi(2)
}

// The loudness of what's above about 5 kHz, where a string has almost nothing.
pub fn hiss(sound: [F64]) -> F64 {
  loudness(
    List.filled_by(
      sound.size - 3,
      i => sound[i + 3] - 3.0 * (sound[i + 2] - sound[i + 1]) - sound[i],
    )
  )
}
