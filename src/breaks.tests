// Asks neighbors 1, 2, 3 and so on about station 0.
fn verdict(steps: [Degrees], min_support: MinSupport = 3) -> Break? {
  var testimony = Map<Size, Degrees>()
  for i, step in steps { testimony[i + 1] = step }
  confirm(0, 600, testimony, min_support)
}

test "the size is the median of the neighbors that agree" {
  found = verdict([0.9, -0.4, 5, 0, 1, 0.8, 1.1]) else panic("five of seven agree")
  expect found.size == 1
  expect found.supporters.keys() == [1, 3, 5, 6, 7]
  expect verdict([-1, -2, -3, -4])?.size == -2.5
  expect verdict([0.01, 0.01, 0.01, 0.01])?.size == 0.01
}

test "too few neighbors confirm nothing" {
  expect verdict([]) is none
  expect verdict([1, 1]) is none
  expect verdict([1, 1], min_support: 2)?.size == 1
  expect verdict([1, 1, 1], min_support: 4) is none
}

test "neighbors have to agree on the direction" {
  expect verdict([1, 1, -1]) is none
  expect verdict([1, 1, 1, -1, -1, -1]) is none
}

test "half of an area can't outvote the other half" {
  expect verdict([1, 1, 1, 0])?.size == 1
  expect verdict([1, 1, 1, 0, 0]) is none
}
