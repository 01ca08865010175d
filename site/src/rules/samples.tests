// Short ways for tests to write objects, preparations and a chart.
import ./nudges { Nudge }
import ./piano { StringId }
import ./preparation { Preparation }
import ./things { Distance, Kind, Thing, Width }

pub fn thing(kind: Kind, first: StringId, last: StringId, distance: Distance) -> Thing {
  Thing { kind, first, last, distance }
}

// A generated attempt to drop an object in.
pub data Drop { kind: Kind, first: StringId, width: Width, distance: Distance }

pub fn Drop.thing(self) -> Thing { Thing.near(@kind, @first, @width, @distance) }

// What's in the piano after these attempts, some of which may have been refused.
pub fn prepared_by(drops: [Drop]) -> Preparation {
  var prepared = Preparation()
  for drop in drops {
    prepared.place(drop.thing()) catch _ {}
  }

  prepared
}

// A generated attempt to change a piano. `which` counts round the objects that are in it.
pub type Change = add(Drop) | nudge(which: u8, Nudge) | move(which: u8, Drop) | remove(which: u8)

// What's in the piano after this attempt, which may have been refused.
pub fn Change.made_to(self, take prepared: Preparation) -> Preparation {
  chosen = match self {
    :nudge(which, _) | :move(which, _) | :remove(which) if not prepared.things.is_empty() =>
      some(prepared.things[Int(which) % prepared.things.size])
    else => none
  }

  match (self, chosen) {
    (:add(drop) | :move(_, drop), _) => prepared.put(drop.thing(), chosen) catch _ {}
    (:nudge(_, nudge), some(from)) => prepared.move(from, nudge.applied_to(from)) catch _ {}
    (:remove(_), some(from)) => prepared.remove(from)
    else => {}
  }

  prepared
}

pub const duet = """
  Things in the Piano
  Title: Duet

  Object  From    To      Distance
  Bolt    C4.1    C#4.2   40 cm
  Paper   C3.2    C3.2    112 cm

  """
