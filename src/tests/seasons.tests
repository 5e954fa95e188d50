// Breaks that differ by season.
import random
import server/scenarios { CommandResult, run_command }
import ../helpers/networks { is_summer, warmer_summers }
import ../helpers/runs {
  command, expect_adjusted, expect_log, printed, saved_log, seasonal, with_network,
}
import ../helpers/samples
import ../helpers/searches { outline, search, seasonal_search, sizes_of }
import ../helpers/synthetic {
  jump, keep_months, moved, network, seasonal_jump, seasonal_step, steady,
}

type SeasonSize = Int where -4 <= it <= 4
type Years = Int where 15 <= it <= 25

test "a jump that differs by season gets a size for each" {
  stations = moved(each(0..3), 5, [seasonal_jump(2, 180, warmer_summers)])
  expect outline(seasonal_search(stations)) == ["2 in 180: djf 1, mam 1, jja 2.5, son 1"]
  expect search(stations).map(found => sizes_of(found)) == ["all 1.5"]
}

test "a jump that's the same all year gets the break that it would without seasons" {
  stations = moved(each(0..3), 6, [jump(0, 60, 1.0), jump(0, 250, -2.0), jump(3, 150, 1.2)])
  expect seasonal_search(stations) == search(stations)
}

test "a break is counted once, however many lines it has" with scenarios {
  stations = moved(1, 5, [seasonal_jump(2, 60, [1.0, 1.0, 2.0, 1.0])], months: 120)
  with_network(stations, () => {
    expect run_command(seasonal) == printed("1 break at 1 of 5", 1)
    expect saved_log().map(entry => entry.season) == ["DJF", "MAM", "JJA", "SON"]
    expect_adjusted(stations, saved_log())
  })
}

test "a jump that cancels over the year is found only with --seasonal" with scenarios {
  stations = samples.winters_down_summers_up()
  with_network(stations, () => {
    expect run_command("{command}-plain")
      == CommandResult { stdout: "Found 0 breaks at 0 of 5 stations.\n" }
    expect run_command(seasonal) == printed("1 break at 1 of 5", 1)
    expect_log(stations, [("Brook", "1910-01", "DJF", -1.5), ("Brook", "1910-01", "JJA", 1.6)])
  })
}

test "a jump with only fifteen readings after it has one size" with scenarios {
  stations = samples.late_uneven_jump()
  with_network(stations, () => {
    expect run_command(seasonal) == printed("1 break at 1 of 5", 0)
    expect_log(stations, [("Brook", "1918-10", "all", 2)])
  })
}

test "a jump has one size if too few neighbors have a say on a season that it would move" {
  var stations = moved(1, 5, [seasonal_jump(0, 180, [2.0, 1.0, 1.0, 1.0])])
  (first_summer, expected) = each((161, "djf 2, mam 1, jja 1, son 1"), (162, "all 1.5"))
  for late in 3..5 {
    keep_months(edit stations[late], month => month >= first_summer or not is_summer(month))
  }

  expect seasonal_search(stations).map(found => sizes_of(found)) == [expected]
}

test "a season needs no say if the station has no earlier readings in it" {
  var stations = moved(1, 5, [seasonal_jump(0, 180, [2.0, 1.0, 1.0, 1.0])])
  (kept, expected) = each((-1, "djf 2, mam 1, son 1"), (6, "all 1.5"))
  keep_months(edit stations[0], month => month >= 180 or month == kept or not is_summer(month))
  expect seasonal_search(stations).map(found => sizes_of(found)) == [expected]
}

test "the neighbors that have a say needn't be the same in each season" {
  var stations = moved(1, 7, [seasonal_jump(0, 180, warmer_summers)])
  for at in 1..7 {
    keep_months(edit stations[at], month => not is_summer(month + 6 * (at % 2)))
  }

  [found] = seasonal_search(stations) else panic("there's one break")
  expect found.parts.map(part => part.supporters.size) == [3, 6, 3, 6]
}

test "a large jump by season, here or next door, doesn't hide a small one with one size" {
  at = each(0, 1)
  jumps = [jump(0, 60, 0.5), seasonal_jump(at, 240, [-3.0, 0.0, 3.0, 0.0])]
  found = seasonal_search(moved(1, 4, jumps))
  expect outline(found) == ["0 in 60: all 0.5", "{at} in 240: djf -3, jja 3"]
}

test "a jump is sized by season even if another follows within two years" {
  jumps = [seasonal_jump(0, 180, warmer_summers), jump(0, 198, -2.0)]
  expect outline(seasonal_search(moved(1, 6, jumps)))
    == ["0 in 180: djf 1, mam 1, jja 2.5, son 1", "0 in 198: all -2"]
}

test "two jumps that cancel over the year are both removed, however near they are" {
  sizes = [-1.5, 0.0, 1.5, 0.0]
  found = seasonal_search(moved(1, 5, [
    seasonal_jump(0, 180, sizes),
    seasonal_jump(0, 180 + each(6, 12, 18, 24), sizes),
  ]))
  expect found.all(each => each.station == 0)
  for month, expected in [-3.0, -3.0, 0.0, 0.0, 0.0, 3.0] {
    expect (F64(found.sum(each => each.size_for(month))) - expected).abs() <= 0.3
  }
}

test "a wild reading, one odd summer and noisy winters aren't breaks" with scenarios {
  stations = samples.odd_but_sound()
  with_network(stations, () => {
    expect run_command(seasonal) == printed("0 breaks at 0 of 5", 0)
    expect_log(stations, [])
  })
}

test "an odd autumn beside a cool last one isn't a break" {
  expect seasonal_search(moved(173, 5, [jump(0, 344, -2.2), jump(0, 347, 2.2)])).is_empty()
}

// Noise alone makes a break now and then, and a faint odd season can add to it, so this counts.
test "one odd season, of any size and in any year, seldom makes a break" {
  size = each(0.5, -1.0, 2.0, -6.0)
  var adjusted = 0
  for quarter in 0..=120 by 3 {
    start = 3 * quarter - 1
    stations = moved(quarter, 5, [jump(0, start, size), jump(0, start + 3, -size)])
    adjusted += Int(not seasonal_search(stations).is_empty())
  }

  expect adjusted <= 1
}

test "winters that are always noisier seldom make a break" {
  run = each(1, 3)
  var adjusted = 0
  for seed in 0..40 {
    var rng = random.new(seed + 1000)
    draws = List.filled_by(361, _ => rng.normal())
    stations = network(seed, 5, 360, (at, month) => {
      if at == 0 {
        seasonal_step(0, [draws[(month + 1) / run], 0.0, 0.0, 0.0], month)
      } else {
        0.0
      }
    })

    adjusted += Int(not seasonal_search(stations).is_empty())
  }

  expect adjusted <= 2
}

test "a large jump by season doesn't leave a tropical station unchecked" with scenarios {
  stations = samples.tropical_seasonal_jump()
  with_network(stations, () => {
    expect run_command(seasonal) == printed("1 break at 1 of 6", 1)
    expect_log(stations, [("Brook", "1915-06", "DJF", -2), ("Brook", "1915-06", "JJA", 2)])
  })
}

test "whatever its seasons do, a station is checked just if its weather follows the others'" (
  seed: u8,
  years: Years,
  jumps: [([SeasonSize; 4], u8); 2],
  follows: Bool,
) with scenarios {
  months = 12 * years
  var stations = network(seed, 4, months, (_, _) => 0.0)
  if not follows {
    stations[0].record = network(seed + 1000, 1, months, (_, _) => 0.0)[0].record
  }

  stations = steady(stations)
  for (sizes, when) in jumps {
    synthetic.add_signal(
      edit stations[0],
      month => seasonal_step(months * Int(when) / 256, sizes.map(size => F64(size)), month),
    )
  }

  with_network(stations, () => {
    outcome = run_command(seasonal)
    expect outcome.exit_code == 0 and outcome.stderr.is_empty() == follows
    expect follows or outcome.stderr.starts_with("homogenize: S00 wasn't checked: it has 0 ")
  })
}

test "a station with weather of its own goes unchecked with --seasonal too" with scenarios {
  with_network(samples.unlike_and_mistyped(), () => {
    stderr = "homogenize: Brook wasn't checked: it has 0 neighbors and needs 3\n"
    expect run_command(seasonal) == CommandResult { ..printed("0 breaks at 0 of 5", 0), stderr }
  })
}
