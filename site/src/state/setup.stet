// What's in the piano now.
import ../rules/examples
import ../rules/preparation { Preparation }
import ../rules/things { Thing }

pub var current = examples.all[0]
pub live prepared = @current.preparation

// The selection lapses by itself if its object goes.
var last_selected: Thing? = none
pub live selected = @prepared.things.first_where(thing => thing == @last_selected)

pub fn select(thing: Thing?) { @last_selected = thing }

pub fn prepare(preparation: Preparation) { @current.preparation = preparation }
