// One station minus another. The weather and the climate that the two share cancel here, and this
// is all that the search for breaks sees of their temperatures.
import ./records { Degrees, Month, Reading, Record }

pub data Point { month: Month, value: Degrees }

// Returns `own` minus `other`, for the months that both have.
pub fn subtract(own: Record, other: Record) -> List<Point> {
  claim result == matched(own.readings, other.readings)

  var points = List<Point>(), at = 0
  for i, reading in own.readings {
    // The readings so far have been matched, and `at` has passed only months before the latest.
    invariant points == matched(own.readings[..i], other.readings)
    invariant 0 <= at <= other.readings.size
    invariant every j in 0..at {
      i > 0 and other.readings[j].month < own.readings[i - 1].month
    }

    while at < other.readings.size and other.readings[at].month < reading.month { at += 1 }

    if other.readings.get(at) is some(same) and same.month == reading.month {
      points.push(Point { month: reading.month, value: reading.temperature - same.temperature })
    }
  }

  points
}

spec fn matched(own: [Reading], other: [Reading]) -> [Point] {
  last = own.last() else return []
  earlier = matched(own[..own.size - 1], other)
  at = other.find_where(reading => reading.month == last.month) else return earlier
  earlier + [Point { month: last.month, value: last.temperature - other[at].temperature }]
}

// `moved` is `readings` with `shift[month]` added to each.
spec fn is_shifted(readings: [Reading], moved: [Reading], shift: [Degrees]) -> Bool {
  moved.size == readings.size and every i in 0..readings.size {
    moved[i].month == readings[i].month
      and shift.get(readings[i].month) == moved[i].temperature - readings[i].temperature
  }
}

// Anything that both stations share, such as a step, leaves no trace in their difference.
pub proof fn shared_change_cancels(
  own: Record,
  other: Record,
  own_moved: Record,
  other_moved: Record,
  shift: [Degrees],
) {
  require is_shifted(own.readings, own_moved.readings, shift)
  require is_shifted(other.readings, other_moved.readings, shift)
  claim subtract(own_moved, other_moved) == subtract(own, other)

  shift_cancels(own.readings, other.readings, own_moved.readings, other_moved.readings, shift)
}

proof fn shift_cancels(
  own: [Reading],
  other: [Reading],
  own_moved: [Reading],
  other_moved: [Reading],
  shift: [Degrees],
) {
  require is_shifted(own, own_moved, shift), is_shifted(other, other_moved, shift)
  claim matched(own_moved, other_moved) == matched(own, other)

  if own.size > 0 {
    shift_cancels(own[..own.size - 1], other, own_moved[..own.size - 1], other_moved, shift)
  }
}

test "only the months that both stations have are subtracted" {
  own = Record { readings: [1, 2, 4, 7].map(month => Reading { month, temperature: 10.5 }) }
  other = Record {
    readings: [0, 2, 3, 4].map(month => Reading { month, temperature: Degrees(month) }),
  }

  expect subtract(own, other) == [Point { month: 2, value: 8.5 }, Point { month: 4, value: 6.5 }]
  expect subtract(own, Record { readings: [] }).is_empty()
}
