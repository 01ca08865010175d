// Short ways for tests to write objects and preparations.
import ./piano { StringId }
import ./preparation { Preparation }
import ./things { Distance, Kind, Thing, Width }

pub fn thing(kind: Kind, first: StringId, last: StringId, distance: Distance) -> Thing {
  Thing { kind, first, last, distance }
}

// A generated attempt to drop an object in.
pub data Drop { kind: Kind, first: StringId, width: Width, distance: Distance }

pub fn Drop.thing(self) -> Thing { Thing.near(@kind, @first, @width, @distance) }

// What's in the piano after these attempts, some of which may have been refused.
pub fn prepared_by(drops: [Drop]) -> Preparation {
  var prepared = Preparation()
  for drop in drops {
    prepared.place(drop.thing()) catch _ {}
  }

  prepared
}
