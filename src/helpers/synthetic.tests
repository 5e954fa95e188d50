// Made-up data whose true breaks are known.
import math { tau }
import random
import ../differences { Point }
import ../records { Degrees, Month, Place, Reading, Record, Station }

pub fn degrees(value: F64) -> Degrees {
  Degrees.from_float(value, :half_even) else panic("a test's temperatures are small")
}

pub fn season(month: Month) -> F64 { (tau * F64(month) / 12.0).cos() }

pub fn step_at(start: Int, size: F64, month: Month) -> F64 {
  if month >= start { size } else { 0.0 }
}

// A step with a size for each season, in their order.
pub fn seasonal_step(start: Int, sizes: [F64], month: Month) -> F64 {
  step_at(start, sizes[(month + 1) % 12 / 3], month)
}

// A pair's difference from month 0 on: a seasonal cycle, the signal and white noise.
pub fn difference(seed: Int, months: Size, noise: F64, signal: fn(Month) -> F64) -> List<Point> {
  var rng = random.new(seed), points = List<Point>()
  for month in 0..months {
    value = 2.0 * season(month) + signal(month) + noise * rng.normal()
    points.push(Point { month, value: degrees(value) })
  }

  points
}

// Stations that share their weather from month 0 on. Each has its own mean, seasons and noise, and
// `signal(station, month)` is added to that.
pub fn network(
  seed: Int,
  count: Size,
  months: Size,
  signal: fn(Size, Month) -> F64,
) -> List<Station> {
  var rng = random.new(seed), weather = List<F64>(), stations = List<Station>()
  for _ in 0..months { weather.push(1.5 * rng.normal()) }
  for station in 0..count {
    mean = 5.0 + 10.0 * rng.float()
    swing = 7.0 + 3.0 * rng.float()
    var readings = List<Reading>()
    for month in 0..months {
      value = mean - swing * season(month) + weather[month] + 0.2 * rng.normal()
      readings.push(Reading {
        month,
        temperature: degrees(value) + degrees(signal(station, month)),
      })
    }

    place = Place { latitude: 50.0 + rng.float(), longitude: rng.float() }
    stations.push(Station { id: "S{station.zero_pad(2)}", place, record: Record { readings } })
  }

  stations
}

// A true break: from `month` on, the station at this position reads warmer by each season's size.
pub data Jump { station: Int, month: Int, sizes: [F64; 4] }

// A jump that's the same all year.
pub fn jump(station: Int, month: Int, size: F64) -> Jump {
  Jump { station, month, sizes: [size; 4] }
}

pub fn seasonal_jump(station: Int, month: Int, sizes: [F64; 4]) -> Jump {
  Jump { station, month, sizes }
}

// The size of a jump that's the same all year.
pub fn Jump.size(self) -> F64 {
  expect @sizes == [@sizes[0]; 4]
  @sizes[0]
}

// How much the jumps add to one reading.
pub fn offset(jumps: [Jump], station: Int, month: Month) -> F64 {
  jumps.sum(each => if each.station == station {
    seasonal_step(each.month, each.sizes, month)
  } else {
    0.0
  })
}

// A network whose only signal is these jumps.
pub fn moved(seed: Int, count: Size, jumps: [Jump], months: Size = 360) -> List<Station> {
  network(seed, count, months, (station, month) => offset(jumps, station, month))
}

pub fn with_jumps(take stations: List<Station>, jumps: [Jump]) -> List<Station> {
  for at, edit station in stations { add_signal(edit station, month => offset(jumps, at, month)) }
  stations
}

pub fn keep_months(edit station: Station, keep: fn(Month) -> Bool) {
  station.record = Record { readings: station.record.readings.filter(each => keep(each.month)) }
}

// Stations up to about 500 km apart, whose records start late, end early or have gaps. Some are
// too noisy to correlate well. The seed alone decides all of that, whatever the signal.
pub fn patchy(
  seed: Int,
  count: Size,
  months: Size,
  signal: fn(Size, Month) -> F64,
) -> List<Station> {
  var rng = random.new(seed + 1000), noise = List<List<F64>>()
  for _ in 0..count {
    level = [0.0, 0.0, 0.0, 0.3, 0.8, 2.0][rng.below(6)]
    noise.push(List.filled_by(months, _ => F64(degrees(level * rng.normal()))))
  }

  var stations = network(seed, count, months, (at, month) => noise[at][month] + signal(at, month))
  for edit station in stations {
    station.place = Place { latitude: 50.0 + 3.0 * rng.float(), longitude: 5.0 * rng.float() }
    gap_start = rng.below(months + 20) - 20
    gap_end = gap_start + rng.below(30)
    keep_months(edit station, month => not (gap_start <= month < gap_end) and rng.below(20) > 0)
  }

  stations
}

// The same stations in the tropics, where everything varies a quarter as much.
pub fn steady(take stations: List<Station>) -> List<Station> {
  for edit station in stations {
    station.record = Record {
      readings: station.record.readings.map(each => {
        Reading { ..each, temperature: degrees(23.0 + F64(each.temperature) / 4.0) }
      }),
    }
  }

  stations
}

pub fn add_signal(edit station: Station, signal: fn(Month) -> F64) {
  station.record = Record {
    readings: station.record.readings.map(each => {
      Reading { ..each, temperature: each.temperature + degrees(signal(each.month)) }
    }),
  }
}

pub fn mistype(edit station: Station, month: Int, error: Int) {
  station.record = Record {
    readings: station.record.readings.map(each => {
      Reading {
        ..each,
        temperature: each.temperature + if each.month == month { Degrees(error) } else { 0 },
      }
    }),
  }
}

// The groups of a network that has no copies.
pub fn separate(stations: [Station]) -> List<Size> { List.filled_by(stations.size, at => at) }
