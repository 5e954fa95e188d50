import ./helpers/synthetic { network }

fn rise(month: Month) -> Step {
  Step { month, earliest: month, latest: month, has_gap: false, directions: [1; 4], score: 20.0 }
}

fn fall(month: Month) -> Step { Step { ..rise(month), directions: [-1; 4] } }

// The months that each of six stations is blamed for.
fn blamed(
  pairs: [(Size, Size, List<Step>)],
  groups: [Size; 6] = [0, 1, 2, 3, 4, 5],
) -> List<List<Int>> {
  stations = network(1, 6, 0, (_, _) => 0.0)
  charges = assign(
    stations,
    groups,
    pairs.map(((first, second, steps)) => Pair { first, second, steps }),
    3,
  )
  charges.map(own => own.map(charge => Int(charge.month)))
}

const nobody: List<List<Int>> = [[], [], [], [], [], []]

test "the station common to the pairs is blamed, whichever side it's on" {
  expect blamed([(0, 2, [fall(99)]), (1, 2, [fall(100)]), (2, 3, [rise(101)])])
    == [[], [], [100], [], [], []]
}

test "steps that differ in direction or in date blame nobody" {
  expect blamed([(0, 1, [rise(100)]), (0, 2, [rise(100)]), (0, 3, [each(fall(100), rise(110))])])
    == nobody
}

test "a step with an uncertain date joins those that are sure of theirs" {
  vague = Step { ..rise(130), earliest: 90 }
  expect blamed([(0, 1, [rise(100)]), (0, 2, [rise(100)]), (0, 3, [vague])])[0] == [100]
}

test "steps at a gap leave the date to the others, even if noise puts them just after it" {
  hidden = Step { ..rise(each(160, 162)), earliest: 80, latest: 165, has_gap: true }
  expect blamed([(0, 1, [hidden]), (0, 2, [hidden]), (0, 3, [rise(100)])])[0] == [100]
}

test "one neighbor can't vote twice" {
  expect blamed([(0, 1, [rise(100), rise(101), rise(102)]), (0, 2, [rise(101)])]) == nobody
}

test "a neighbor that has two steps at about one date votes with the clearer" {
  faint = Step { ..rise(94), latest: 98, score: 12.0 }
  expect blamed([(0, 1, [faint, rise(100)]), (0, 2, [faint, rise(100)]), (0, 3, [rise(100)])])[0]
    == [100]
}

test "a step that's been explained doesn't count against the other station" {
  // Station 0 is in three affected pairs, but one of them is station 1's doing.
  pairs: List<(Size, Size, List<Step>)> = [
    (0, 1, [fall(100)]),
    (0, 2, [fall(100)]),
    (0, 3, [fall(100)]),
    (1, 3, [rise(100)]),
    (1, 4, [rise(100)]),
    (1, 5, [rise(100)]),
  ]
  expect blamed(pairs) == [[], [100], [], [], [], []]
}

test "copies can't vote twice, whatever ids lie between them" {
  pairs: List<(Size, Size, List<Step>)> = List.filled_by(3, i => (0, i + 1, [rise(100)]))
  expect blamed(pairs, groups: [0, 1, 2, 1, 4, 5]) == nobody
}

test "a step is explained for every copy that saw it" {
  // Station 0 moved. Stations 2 and 3 are copies, and each has two other steps in that month.
  var pairs: List<(Size, Size, List<Step>)> = List.filled_by(5, i => (0, i + 1, [rise(100)]))
  for member in [2, 3] {
    pairs += [(member, 4, [fall(100)]), (member, 5, [fall(100)])]
  }

  expect blamed(pairs, groups: [0, 1, 2, 2, 4, 5]) == [[100], [], [], [], [], []]
}

test "steps vote together if most of the seasons that both move go the same way" {
  summer = Step { ..rise(100), directions: [0, 0, 1, 0] }
  (third, is_blamed) = each(
    (Step { ..summer, directions: [-1, 0, 1, 0] }, true),
    (rise(100), true),
    (summer.mirrored(), false),
    (Step { ..summer, directions: [1, 0, 0, 0] }, false),
  )
  expect blamed([(0, 1, [summer]), (0, 2, [summer]), (0, 3, [third])])[0].size == Int(is_blamed)
}

test "a step in summer gets the date that fits the most pairs, and not their median" {
  sure = Step { ..rise(113), earliest: 104, directions: [0, 0, 1, 0], is_seasonal: true }
  doubtful = Step { ..sure, month: 103, earliest: 103 }
  expect blamed([(0, 1, [doubtful]), (0, 2, [doubtful]), (0, 3, [sure])])[0] == [113]
}
