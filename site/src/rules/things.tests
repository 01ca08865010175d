expect Thing.near(:bolt, 36, 3, 40) == Thing { kind: :bolt, first: 36, last: 38, distance: 40 }
expect Thing.near(:bolt, -4, 2, 0) == Thing { kind: :bolt, first: 0, last: 1, distance: 16 }
expect Thing.near(:paper, 80, 9, 500) == Thing { kind: :paper, first: 66, last: 74, distance: 52 }

expect Thing.near(:bolt, 37, 1, 40).place_text() == "on C4.2 at 40 cm"
expect Thing.near(:bolt, 37, 3, 40).place_text() == "on C4.2 to C#4.1 at 40 cm"

test "an object lies between the hammer and the bridge of each of its strings" (
  first: StringId,
  width: Width,
  distance: u8,
) {
  thing = Thing.near(:bolt, first, width, distance)
  expect thing.distance - thickness / 2 > piano.hammer_distance
  for string in thing.first..=thing.last {
    expect thing.distance + thickness / 2 < piano.length_of(string)
  }
}
