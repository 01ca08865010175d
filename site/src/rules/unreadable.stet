// Why a chart's text is refused, and how that's put to the person.
import ./piano
import ./preparation { Refusal }
import ./roll
import ./things

pub type Problem =
  | not_a_row
  | unknown_object(Text)
  | unknown_string(Text)
  | backward
  | too_wide
  | off_the_string(farthest: Int)
  | refused(Refusal)
  | not_a_tempo
  | not_a_length
  | not_a_step
  | past_the_end(length: Int)
  | not_a_mark(Text)

pub type Unreadable = blank | line(number: Int, problem: Problem)

pub fn Unreadable.reason(self) -> Text {
  match self {
    :blank => "That chart is blank."
    :line(number, problem) => "Line {number}: {problem.reason()}"
  }
}

pub fn Problem.reason(self) -> Text {
  match self {
    :not_a_row => "A row should look like “Bolt C4.1 C4.3 40 cm”."
    :unknown_object(name) => "“{name}” isn't a bolt, rubber or paper."
    :unknown_string(name) => "There's no string “{name}”. They run from C3.1 to C5.3."
    :backward => "The lower string comes first."
    :too_wide => "No object reaches across more than {things.max_width} strings."
    :off_the_string(farthest) => "Those strings have room from {things.nearest} to {farthest} cm."
    :refused(refusal) => refusal.reason()
    :not_a_tempo => "The tempo should be from {roll.slowest} to {roll.fastest}."
    :not_a_length => roll.length_advice
    :not_a_step => "A step should look like “Step 3: C4 G4”."
    :not_a_mark(word) => "“{word}” should look like “C4/85/soft” or “C4/85/full”, with a touch from {piano.softest} to {piano.hardest}."
    :past_the_end(length) => "That's past the roll's end, since its length is {length}."
  }
}
