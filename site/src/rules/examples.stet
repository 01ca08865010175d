// The setups that come with the piano.
import ./chart { Chart }

const tin_gamelan: Str = embed "examples/tin-gamelan.txt"

pub const all: List<Chart> = [checked(tin_gamelan)]

fn checked(text: Str) -> Chart {
  chart.parse(text) catch _ { panic("an example's chart can't be read") }
}
