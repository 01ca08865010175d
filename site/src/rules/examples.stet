// The setups that come with the piano.
import ./chart { Chart }

const tin_gamelan: Str = embed "examples/tin-gamelan.txt"
const under_the_pedal: Str = embed "examples/under-the-pedal.txt"
const moths: Str = embed "examples/moths.txt"
const scrapyard_bells: Str = embed "examples/scrapyard-bells.txt"

pub const all: List<Chart> = [tin_gamelan, under_the_pedal, moths, scrapyard_bells].map(checked)

fn checked(text: Str) -> Chart {
  chart.parse(text) catch _ { panic("an example's chart can't be read") }
}
