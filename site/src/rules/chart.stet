// The chart that records a setup. writing.stet turns it into text, and reading.stet reads that.
import ./preparation { Preparation }
import ./roll { Roll }
import ./text_facts { is_one_line }

// Its text has the same columns as the printed sheet, so a chart that exists only on paper can be
// typed back in.
pub const columns = ["Object", "From", "To", "Distance"]
pub const heading = "Things in the Piano"

pub data Chart {
  title: Text = "Untitled",
  preparation: Preparation = Preparation(),
  roll: Roll = Roll(),
}

// A title is one line, with single spaces.
pub fn tidy_title(typed: Str) -> Text {
  claim is_one_line(result)

  if typed.is_blank() { "Untitled" } else { typed.words().list().join(" ") }
}
