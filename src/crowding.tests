const bounds = Range { low: 0.0, high: 30.0 }

test "only crowded places move, and they share the move" {
  expect spread([], 3.0, bounds) == []
  expect spread([0.0, 3.0, 17.5, 30.0], 3.0, bounds) == [0.0, 3.0, 17.5, 30.0]
  expect spread([1.0, 10.0, 11.0, 20.0], 3.0, bounds) == [1.0, 9.0, 12.0, 20.0]
  expect spread([11.0, 14.0, 14.0], 3.0, bounds) == [10.0, 13.0, 16.0]
}

test "places that are crowded at an end move inward" {
  expect spread([0.0, 0.0, 4.0, 30.0, 30.0], 3.0, bounds) == [0.0, 3.0, 6.0, 27.0, 30.0]
}

test "any places end up apart and within the bounds, unless there are too many" (picks: List<u8>) {
  wanted = picks.sorted().map(pick => F64(pick) * 30.0 / 255.0)
  places = spread(wanted, 3.0, bounds) else {
    expect wanted.size > 11
    return
  }

  expect places.size == wanted.size and places.all(place => bounds.has(place))
  for index in 1..places.size { expect places[index] - places[index - 1] >= 3.0 - 1e-9 }
}
