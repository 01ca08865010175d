import ./roll { Length, Roll }

// The step whose hole a key punches, if it's played at this time.
fn step_at(time: Duration, tempo: Tempo, length: Length) -> Int? {
  var blank = Chart { roll: Roll(length) }
  record(edit blank, try count_at(time, tempo), 12, Mark { touch: 70, pedal: :up })
  1 + try blank.roll.chords.find_where(chord => chord.has(12))
}

test step_at {
  -1s, 120, 16       => none
  -125001us, 120, 16 => none
  -125ms, 120, 16    => 1
  124999us, 120, 16  => 1
  125ms, 120, 16     => 2
  400ms, 120, 16     => 3
  3874ms, 120, 16    => 16
  3875ms, 120, 16    => 1
  375ms, 40, 16      => 2
  700ms, 120, 3      => 1
  9s, 220, 1         => 1
  24h, 220, 256      => 1
}
