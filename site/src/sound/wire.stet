// One vibrating string, as a digital waveguide. A wave leaves the bridge, bounces off the end by
// the keys and comes back, so the whole string is a loop of samples that takes one period to go
// round. The samples are velocities.
import math { tau }
import ../rules/piano { StringId }

pub const sample_rate = 48_000.0

// This is a power of two, and longer than the lowest note's period.
const ring_size = 512

// A note's strings are this many cents out of tune, and their slow beating makes it shimmer.
const detuning = [-0.9, 0.2, 1.1]

// How much of each sample the bridge smears into the next, which makes high partials fade first.
const dullness = 0.16

// How many samples ago a wave left the bridge.
type Age = Int where 0 <= it < ring_size

// A place on a string, as the ages of the two samples that are passing it.
pub type Point { outward: Age, returning: Age }

// Delays low frequencies by a given number of samples, and high ones by about one.
type Allpass { coefficient: F64, state: F64 = 0.0 }

fn Allpass.new(delay: F64) -> Allpass { Allpass { coefficient: (1.0 - delay) / (1.0 + delay) } }

fn Allpass.pass(edit self, input: F64) -> F64 {
  output = @coefficient * input + @state
  @state = input - @coefficient * output
  output
}

// A hammer's blow, which three layers of felt spread out in time.
type Hammer { hardness: F64 = 0.0, core: F64 = 0.0, middle: F64 = 0.0, surface: F64 = 0.0 }

fn Hammer.next_push(edit self) -> F64 {
  @middle += @hardness * (@core - @middle)
  @surface += @hardness * (@middle - @surface)
  @core -= @hardness * @core
  @surface
}

fn Hammer.is_pushing(self) -> Bool { @core + @surface > 0.000001 }

pub type Wire {
  // In samples.
  pub readonly period: F64,
  length: F64,
  ring: List<F64>,
  newest: Age = 0,
  delay: Age,
  stiffness: Allpass,
  fine_tuning: Allpass,
  at_bridge: F64 = 0.0,
  sustain: F64 = 1.0,
  hammer: Hammer = Hammer {},
}
  claim @ring.size == ring_size

pub fn Wire.new(string: StringId) -> Wire {
  pitch = piano.pitch_of(piano.note_of(string)) * (detuning[string % 3] / 1200.0).exp2()
  period = sample_rate / pitch

  // Steel is stiff, so its high partials run a little sharp. That filter and the bridge's both take
  // time, and the ring has what's left of the period.
  stiffness = 0.035 * period
  left = period - 0.996 * stiffness - dullness / (1.0 - dullness)
  delay = (left - 0.5).floor()
  var wire = Wire {
    period,
    length: F64(piano.length_of(string)),
    ring: List.filled(ring_size, 0.0),
    delay: delay.to_int_clamped(),
    stiffness: Allpass(stiffness),
    fine_tuning: Allpass(left - delay),
  }

  wire.set_drag(0.0)
  wire
}

// `drag` is added to the rate at which the bare string fades, which is about 1 a second.
pub fn Wire.set_drag(edit self, drag: F64) {
  seconds = @period / sample_rate
  fading = 0.75 + 0.002 / seconds + drag
  @sustain = (-fading * seconds).exp()
}

pub fn Wire.point_at(self, distance: F64) -> Point {
  round_trip = (@period * distance / @length).round().to_int_clamped(0, @delay)
  outward = (@delay - round_trip) / 2
  Point { outward, returning: outward + round_trip }
}

fn Wire.slot(self, age: Int) -> Int { (@newest + age) & (ring_size - 1) }

// A wave is upside down once it has bounced, so the returning sample counts against the other.
pub fn Wire.velocity(self, point: Point) -> F64 {
  @ring[@slot(point.outward)] - @ring[@slot(point.returning)]
}

pub fn Wire.push(edit self, point: Point, velocity: F64) {
  @ring[@slot(point.outward)] += velocity
  @ring[@slot(point.returning)] -= velocity
}

// How far the string is from rest at a point. The hardest blow moves it by about 1.
pub fn Wire.swing(self, point: Point) -> F64 {
  var total = 0.0
  for age in point.outward..point.returning { total += @ring[@slot(age)] }
  total / @period
}

// The swing at evenly spaced points, from the end by the keys to the bridge.
pub fn Wire.shape(self) -> List<F64> {
  steps = 20
  List.filled_by(steps + 1, step => {
    if step == steps { 0.0 } else { @swing(@point_at(@length * F64(step) / F64(steps))) }
  })
}

// `strength` is from 0 to 1. Felt stiffens as it's squeezed, so a harder blow is brighter too.
pub fn Wire.strike(edit self, strength: F64) {
  brightness = 52.0 * (sample_rate / @period).sqrt() * (0.6 + 0.9 * strength)
  @hammer.hardness = 1.0 - (-tau * brightness / sample_rate).exp()
  @hammer.core = strength * @period * @hammer.hardness
}

// Moves on by one sample, and returns the string's pull on the bridge.
pub fn Wire.advance(edit self) -> F64 {
  if @hammer.is_pushing() {
    blow = @hammer.next_push()
    @push(@point_at(F64(piano.hammer_distance)), blow)
  }

  arriving = @ring[@slot(@delay - 1)] * @sustain
  @at_bridge = arriving + dullness * (@at_bridge - arriving)
  @newest = @slot(ring_size - 1)
  @ring[@newest] = @fine_tuning.pass(@stiffness.pass(@at_bridge))
  @at_bridge
}

pub fn Wire.stop(edit self) {
  @ring.fill(0.0)
  @stiffness.state = 0.0
  @fine_tuning.state = 0.0
  @at_bridge = 0.0
  @hammer = Hammer {}
}

// These are for claims, which can't make a call that edits.
pub fn Wire.with_drag(take self, drag: F64) -> Wire {
  @set_drag(drag)
  self
}

pub fn Wire.struck(take self, strength: F64) -> Wire {
  @strike(strength)
  self
}

// A string doesn't remember rubber that has gone.
pub proof fn earlier_drag_is_forgotten(wire: Wire, earlier: F64, drag: F64) {
  claim identical(wire.with_drag(earlier).with_drag(drag), wire.with_drag(drag))
}

// Blows can't pile up while no samples are being played, as when the sound is starting or
// suspended.
pub proof fn only_the_latest_blow_lands(wire: Wire, earlier: F64, strength: F64) {
  claim identical(wire.struck(earlier).struck(strength), wire.struck(strength))
}
