import ./samples { Drop, duet, prepared_by, thing }
import ./writing { write }

fn complaint(text: Str) -> Text {
  _ = parse(text) catch unreadable { return unreadable.reason() }
  "none"
}

test "rows that are typed or copied by hand need no heading" {
  typed = "  RUBBER\tc4.1 c4.3   20 cm\r\n\r\n"
  expect parse(typed).preparation.things == [thing(:rubber, 36, 38, 20)]
}

type Ending = line_feed | carriage_return | both

test "a chart means the same, and a refusal names the same line, however each line ends" (
  drops: List<Drop>,
  punched: Roll,
  endings: List<Ending>,
) {
  chart = Chart { title: "Gongs", preparation: prepared_by(drops), roll: punched }
  lines = write(chart).lines().map(line => "{line} ")
  var text = ""
  for i, line in lines {
    text.add(
      line + match endings.get(i) else :carriage_return {
        :line_feed => "\n"
        :carriage_return => "\r"
        :both => "\r\n"
      }
    )
  }

  expect parse(text) == chart
  expect complaint(text + "Eggs").starts_with("Line {lines.size + 1}: ")
}

expect complaint(duet + "Rubber C#4.2 D4.1 45 cm")
  == "Line 7: That would overlap the bolt on C4.1 to C#4.2 at 40 cm."

expect complaint(" \n") == "That chart is blank."
expect complaint("Fork C4.1 C4.3 40 cm") == "Line 1: “Fork” isn't a bolt, rubber or paper."
expect complaint("Bolt C5.1 C5.3 53 cm") == "Line 1: Those strings have room from 16 to 52 cm."
expect parse("Bolt C5.1 C5.3 15 cm") fails :line(1, :off_the_string(52))
expect parse("Bolt C4.1 D5.1 40 cm") fails :line(1, :unknown_string("D5.1"))
expect parse("Bolt C4.3 C4.1 40 cm") fails :line(1, :backward)
expect parse("Bolt C4.1 D#4.1 40 cm") fails :line(1, :too_wide)

expect parse(each("Bolt C4.1 C4.3 40 in", "Bolt C4.1 C4.3 4.5 cm", "hello")) fails :line(
  1,
  :not_a_row,
)

test "a chart with no length has 16 steps" {
  loaded = parse("Tempo: 90\nStep 16: C3 c#4").roll
  expect loaded.tempo == 90 and loaded.holes_at(15) == [(0, :plain), (13, :plain)]
  expect loaded.chords.map(chord => chord.size) == List.filled(15, 0) + [2]
}

test "the length may stand anywhere, and the last one counts" {
  text = each(
    "Step 20: C4\nLength: 20",
    " Length:20 \nStep 20: C4",
    "Length: 256\nLength: 4\nStep 20: C4\nLength: 20\nTitle: Length: 3",
  )
  expect parse(text).roll.length() == 20 and parse(text).roll.holes_at(19) == [(12, :plain)]
}

expect parse(each("Tempo: 39", "Tempo: fast")) fails :line(1, :not_a_tempo)
expect parse(each("Step 0: C4", "Step 1: C9", "Step 1 C4")) fails :line(1, :not_a_step)
expect parse(each("Step 17: C4", "Step 17:", "Step 257: C4")) fails :line(1, :past_the_end(16))

expect parse(each("Length: 0", "Length: 257", "Length:", "Length: 2.5\nLength: 4")) fails :line(
  1,
  :not_a_length,
)

expect complaint("Length: 20\nStep 20: C4\nLength: 19")
  == "Line 2: That's past the roll's end, since its length is 19."

expect complaint("Step 20: C4\nLength: 300") == "Line 2: The length should be from 1 to 256 steps."

test "if a step names a note twice, the last counts" {
  loaded = parse("Step 1: C4/10/soft D4 C4 E4\nStep 1: d4/100/FULL").roll
  expect loaded.holes_at(0)
    == [(12, :plain), (14, :marked(Mark { touch: 100, pedal: :up })), (16, :plain)]
}

test "a bad mark refuses the chart, even if a good one follows it" {
  word = each("C4/9/soft", "C4/101/full", "C4/70", "C4/70/loud", "C4/", "C4//soft", "C4/70/soft/")
  expect parse("Step 1: {word}{each("", " C4")}") fails :line(1, :not_a_mark(_))
}

expect complaint("\nStep 1: C4/70")
  == "Line 2: “C4/70” should look like “C4/85/soft” or “C4/85/full”, with a touch from 10 to 100."
