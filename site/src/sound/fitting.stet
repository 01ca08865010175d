// How an object pushes back on the strings that it touches. It can store energy, pass it from one
// string to another or lose it, but it never adds any, so no arrangement of objects can run away.
import ../rules/piano { StringId }
import ../rules/things { Kind, Thing }
import ./wire { Point, Wire, sample_rate }

// - `grip`: how tightly it holds each string, where 1 is rigid.
// - `weight`: its mass, as a share of the mass of its strings.
// - `soak`: how fast it drains strings that move together, per second.
// - `drag`: how fast it drains them wherever it is, since it isn't really a single point.
// - `ring`: how loudly it sounds by itself.
data Material { grip: F64, weight: F64, soak: F64, drag: F64, ring: F64 }

table material_of(kind: Kind) -> Material {
  :bolt   => Material { grip: 0.9985, weight: 0.8, soak: 0.0, drag: 0.0, ring: 0.7 }
  :rubber => Material { grip: 0.96, weight: 0.1, soak: 22.0, drag: 3.0, ring: 0.6 }
  :paper  => Material { grip: 0.04, weight: 0.0, soak: 0.6, drag: 0.0, ring: 0.3 }
}

// A string has to swing this far to touch paper.
const paper_gap = 0.22

// In samples. This outlasts the time between one swing of a string and the next.
const shiver_length = 960

// Where an object meets one string. Only paper keeps `swing` up to date.
type Contact { point: Point, swing: F64, velocity: F64 = 0.0 }

// An object that has been fitted to its strings.
pub type Fitting {
  pub readonly thing: Thing,
  material: Material,
  contacts: List<Contact>,
  inertia: F64,
  resistance: F64,
  // How fast it would move next if nothing pushed it.
  coasting: F64 = 0.0,
  noise: Int = 1,
  // For how many more samples it counts as buzzing.
  shiver: Int = 0,
}
  claim @contacts.size == @thing.width()
  claim 0 <= @noise < 2_147_483_647

pub fn Fitting.new(thing: Thing, wires: [Wire]) -> Fitting {
  claim result.thing == thing
  claim every i, contact in result.contacts {
    wires.get(thing.first + i) is some(wire) and contact.point == wire.point_at(F64(thing.distance))
  }

  material = material_of(thing.kind)
  held = wires[thing.first..=thing.last]
  periods = held.sum(wire => wire.period)
  Fitting {
    thing,
    material,
    contacts: held.map(wire => {
      point = wire.point_at(F64(thing.distance))

      // This is the swing of a sample ago, since `follow` will add the latest movement.
      Contact { point, swing: wire.swing(point) - wire.velocity(point) / wire.period }
    }),
    inertia: material.weight * periods,
    resistance: material.soak * periods / sample_rate,
  }
}

pub fn drag_of(kind: Kind) -> F64 { material_of(kind).drag }

spec fn moves_only_its_own(thing: Thing, lowest: StringId, before: [Wire], after: [Wire]) -> Bool {
  after.size == before.size and every i in 0..after.size {
    thing.first <= lowest + i <= thing.last or identical(after[i], before[i])
  }
}

// Acts for one sample, and returns the sound that the object itself makes. `wires` are its voice's
// strings, which start at the string `lowest`.
pub fn Fitting.act(edit self, edit wires: [Wire], lowest: StringId) -> F64 {
  claim moves_only_its_own(old @thing, lowest, old wires, wires)
  claim @thing == old @thing

  // Paper is silent, and moves nothing, unless this sample takes one of its strings past the gap.
  claim if @thing.kind == :paper and (result != 0.0 or not identical(wires, old wires)) {
    any i, contact in old @contacts {
      (old wires).get(@thing.first - lowest + i) is some(wire)
        and (contact.swing + wire.velocity(contact.point) / wire.period).abs() > paper_gap
    }
  }

  if @thing.kind != :paper { return @hold(edit wires, lowest) * @material.ring }
  @follow(wires, lowest)
  @buzz(edit wires, lowest)
}

// The object moves at the speed where its strings' pulls balance, and drags each of them along.
// Returns how hard they rock it.
fn Fitting.hold(edit self, edit wires: [Wire], lowest: StringId) -> F64 {
  first = @thing.first - lowest
  grip = @material.grip
  count = F64(@contacts.size)
  var pull = 0.0
  for i, edit contact in @contacts {
    contact.velocity = wires[first + i].velocity(contact.point)
    pull += contact.velocity
  }

  speed = (2.0 * grip * pull + @inertia * @coasting) / (2.0 * grip * count + @inertia + @resistance)
  if @inertia > 0.0 { @coasting = 2.0 * speed - @coasting }

  // The strings at its bass end have the most leverage, so it sounds even if their pulls cancel.
  spacing = 2.0 / count
  var rocking = 0.0, leverage = 2.0 - spacing / 2.0
  for i, edit contact in @contacts {
    edit wire = wires[first + i]
    push = grip * (speed - contact.velocity)
    wire.push(contact.point, push)
    contact.swing += push / wire.period
    rocking -= leverage * push
    leverage -= spacing
  }

  rocking
}

fn Fitting.follow(edit self, wires: [Wire], lowest: StringId) {
  claim @thing == old @thing
  claim every i, contact in old @contacts {
    wires.get(@thing.first - lowest + i) is some(wire)
      and identical(@contacts[i].swing, contact.swing + wire.velocity(contact.point) / wire.period)
  }

  first = @thing.first - lowest
  if @shiver > 0 { @shiver -= 1 }
  for i, edit contact in @contacts {
    wire = wires[first + i]
    contact.velocity = wire.velocity(contact.point)
    contact.swing += contact.velocity / wire.period
  }
}

// Paper lies a little way off its strings, and does nothing until one of them swings into it.
fn Fitting.buzz(edit self, edit wires: [Wire], lowest: StringId) -> F64 {
  spec is_reached = any contact in old @contacts { contact.swing.abs() > paper_gap }
  claim if not is_reached { result == 0.0 and identical(wires, old wires) }
  claim moves_only_its_own(old @thing, lowest, old wires, wires)

  if not @contacts.any(contact => contact.swing.abs() > paper_gap) { return 0.0 }
  var slap = 0.0
  for contact in @contacts {
    if contact.swing.abs() > paper_gap { slap += contact.velocity.abs() + contact.swing.abs() }
  }

  @shiver = shiver_length
  _ = @hold(edit wires, lowest)
  slap * (0.4 + @crackle()) * @material.ring
}

// White noise, from -1 to 1.
fn Fitting.crackle(edit self) -> F64 {
  @noise = @noise * 16_807 % 2_147_483_647
  F64(@noise) / 1_073_741_824.0 - 1.0
}

pub fn Fitting.is_buzzing(self) -> Bool { @shiver > 0 }

pub fn Fitting.stop(edit self) {
  @coasting = 0.0
  @shiver = 0
  for edit contact in @contacts { contact.swing = 0.0 }
}
