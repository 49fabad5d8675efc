import vectors { vec2 }

fn detection(id: Size, exposure: Size) -> Detection {
  position = vec2(0.0, 0.0)
  Detection { id, exposure, hours: 0.0, position, error: 1.0, magnitude: 18, magnitude_error: 0.0 }
}

test "a group keeps the last detection that it was given from each exposure" (draws: List<u8>) {
  given = List.filled_by(draws.size, id => detection(id, Int(draws[id]) % 6))
  var expected = List<Detection>()
  for exposure in 0..6 {
    if given.last_where(found => found.exposure == exposure) is some(last) { expected.push(last) }
  }

  group = Group.of(given)
  expect group.detections == expected
  expect given.all(found => group.has(found) == expected.has(found))
}

test "detections can be left out" {
  group = Group.of([detection(7, 2), detection(8, 0), detection(9, 1)])
  expect group.without(found => found.id == 9).detections.map(found => found.id) == [8, 7]
}
