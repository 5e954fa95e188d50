// Asks neighbors 1, 2, 3 and so on about station 0.
fn testimony_of(steps: [Degrees]) -> Testimony {
  var testimony = Map<Size, Degrees>()
  for i, step in steps { testimony[i + 1] = step }
  testimony
}

fn verdict(steps: [Degrees], min_support: MinSupport = 3) -> Part? {
  confirm(0, 600, testimony_of(steps), min_support).map(found => found.parts[0])
}

test "the size is the median of the neighbors that agree" {
  found = verdict([0.9, -0.4, 5, 0, 1, 0.8, 1.1]) else panic("five of seven agree")
  expect found.size == 1
  expect found.supporters.keys() == [1, 3, 5, 6, 7]
  expect verdict([-1, -2, -3, -4])?.size == -2.5
  expect verdict([0.01, 0.01, 0.01, 0.01])?.size == 0.01
}

test "too few neighbors confirm nothing" {
  expect verdict([]) is none
  expect verdict([1, 1]) is none
  expect verdict([1, 1], min_support: 2)?.size == 1
  expect verdict([1, 1, 1], min_support: 4) is none
}

test "neighbors have to agree on the direction" {
  expect verdict([1, 1, -1]) is none
  expect verdict([1, 1, 1, -1, -1, -1]) is none
}

test "half of an area can't outvote the other half" {
  expect verdict([1, 1, 1, 0])?.size == 1
  expect verdict([1, 1, 1, 0, 0]) is none
}

fn seasonal_verdict(steps: [List<Degrees>]) -> Break? {
  confirm_by_season(0, 600, steps.map(each => testimony_of(each)), 3)
}

test "each season needs its own support, and one without it isn't moved" {
  spring = each<List<Degrees>>([], [1, 1], [1, 1, -1], [1, 1, 1, 0, 0])
  found = seasonal_verdict([[-1, -3, -2], spring, [0, 1, 2, 4], [0, 0, 0]])
    else panic("two seasons have support")
  expect found.parts.map(part => part.season) == [:djf, :jja]
  expect found.parts.map(part => part.supporters.keys()) == [[1, 2, 3], [2, 3, 4]]
  expect List.filled_by(12, month => found.size_for(month))
    == [-2, -2, 0, 0, 0, 2, 2, 2, 0, 0, 0, -2]
}

test "support can't be added up across seasons" {
  expect seasonal_verdict([[1, 0, 0], [0, 1, 0], [0, 0, 1], [1, 1, 0]]) is none
}
