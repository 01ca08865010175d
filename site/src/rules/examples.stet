// The setups that come with the piano.
import ./chart { Chart }
import ./reading

const tin_gamelan: Str = embed "examples/tin-gamelan.txt"
const under_the_pedal: Str = embed "examples/under-the-pedal.txt"
const moths: Str = embed "examples/moths.txt"
const scrapyard_bells: Str = embed "examples/scrapyard-bells.txt"
const knock_and_answer: Str = embed "examples/knock-and-answer.txt"

pub const all: List<Chart> =
  [tin_gamelan, under_the_pedal, moths, scrapyard_bells, knock_and_answer].map(checked)

fn checked(text: Str) -> Chart {
  reading.parse(text) catch _ { panic("an example's chart can't be read") }
}
