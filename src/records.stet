// The stations and their monthly temperatures.
import time

// A count of months since January of the year 0.
pub type Month = Int where 0 <= it < 10_000 * 12

// The seasons go by calendar month, in both hemispheres.
pub type Season = djf | mam | jja | son

pub fn season_of(month: Month) -> Season {
  claim (result == :djf) == (month % 12 is 11 | 0 | 1)
  claim (result == :mam) == (month % 12 is 2 | 3 | 4)
  claim (result == :jja) == (month % 12 is 5 | 6 | 7)

  Season.all[(month + 1) / 3 % 4]
}

pub type Degrees = Decimal(2)

// Rounds a difference of temperatures to a hundredth.
pub fn to_degrees(value: F64) -> Degrees {
  degrees = Degrees.from_float(value, :half_even) else panic("temperatures have a small range")
  degrees
}

// This covers every air temperature that has been measured, in Celsius, and leaves out the codes
// that archives use for a missing month, such as -99.9 and 9999.
pub type Temperature = Degrees where -90 <= it <= 60

pub type Latitude = F64 where -90.0 <= it <= 90.0
pub type Longitude = F64 where -180.0 <= it <= 180.0

pub data Place { latitude: Latitude, longitude: Longitude }

const earth_radius_km = 6371.0

pub type Kilometers = F64 where it >= 0.0

// The haversine formula.
pub fn distance_km(a: Place, b: Place) -> F64 {
  north = ((b.latitude - a.latitude).to_radians() / 2.0).sin()
  east = ((b.longitude - a.longitude).to_radians() / 2.0).sin()
  widths = a.latitude.to_radians().cos() * b.latitude.to_radians().cos()

  // Rounding can take this just past 1 for opposite ends of the earth.
  2.0 * earth_radius_km * min(north * north + widths * east * east, 1.0).sqrt().asin()
}

pub data Reading { month: Month, temperature: Temperature }

// A station's readings in order of time. A missing month has no reading.
pub data Record { readings: List<Reading> }
  where every i in 1..readings.size { readings[i - 1].month < readings[i].month }

// The number of readings before `month`.
pub fn Record.position(self, month: Month) -> Int {
  claim 0 <= result <= @readings.size
  claim every i, reading in @readings { (i < result) == (reading.month < month) }

  @readings.partition_point(reading => reading.month < month)
}

pub proof fn position_rises(record: Record, earlier: Month, later: Month) {
  claim if earlier <= later { record.position(earlier) <= record.position(later) }
}

pub fn Record.has(self, month: Month) -> Bool { @readings.get(@position(month))?.month == month }

// A known change of equipment, which may or may not have caused a break.
pub data KnownChange { month: Month, description: Text }

pub data Station { id: Text, place: Place, record: Record, changes: List<KnownChange> = [] }

// Station histories are often a few months out.
const max_readings_from_change = 5

// The known change that best explains a break in this month, if any does.
pub fn Station.change_near(self, month: Month) -> KnownChange? {
  at = @record.position(month)
  @changes
    .filter(change => (@record.position(change.month) - at).abs() <= max_readings_from_change)
    .min_by(change => (change.month - month).abs())
}

// Whether a jump moves each season, in their order.
pub type Moved = [Bool; 4]

// A jump in only some seasons looks the same at any date from `earliest` to `latest`.
pub data Dates { earliest: Month, latest: Month }

pub fn Dates.has(self, month: Month) -> Bool { @earliest <= month <= @latest }

// The dates that put each reading of the moved seasons on the same side as `month` does. It's none
// unless there's such a reading on each side.
pub fn Record.dates_like(self, month: Month, moved: Moved) -> Dates? {
  claim if result is some(dates) {
    dates.has(month)
      and @readings.any(each => each.month == dates.latest and moved[Int(season_of(each.month))])
      and every each in @readings {
        not (moved[Int(season_of(each.month))] and dates.earliest <= each.month < dates.latest)
      }
  }

  at = @position(month)
  before = try @readings[..at].last_where(each => moved[Int(season_of(each.month))])
  after = try @readings[at..].first_where(each => moved[Int(season_of(each.month))])
  Dates { earliest: before.month + 1, latest: after.month }
}

// The latest known change among the dates, or else the first reading that shows the jump.
pub fn Station.best_of(self, dates: Dates) -> Month {
  @changes.map(change => change.month).filter(month => dates.has(month)).max() else dates.latest
}

pub fn parse_month(text: Str) -> Month? {
  date = try time.YearMonth.parse(text)
  date.year * 12 + date.month - 1
}

pub fn month_text(month: Month) -> Text {
  "{time.YearMonth { year: month / 12, month: month % 12 + 1 }}"
}

// Rounds to a hundredth of a degree.
pub fn parse_temperature(text: Str) -> Temperature? {
  degrees = try (Degrees.read(text) else Degrees.from_float(try text.to_float(), :half_even))
  Temperature.of(degrees)
}

test "a month reads back from its text" (month: Month) {
  expect parse_month(month_text(month)) == month
}

expect parse_month("1950-01") == 1950 * 12
expect ["1950-13", "1950-00", "1950", "1950-01-01", ""].all(text => parse_month(text) is none)

expect ["1949-12", "1950-02", "1950-03", "1950-08", "1950-09"].filter_map(parse_month)
    .map(season_of)
  == [:djf, :djf, :mam, :jja, :son]

expect parse_temperature("-3.5") == -3.5
expect parse_temperature("12.333333333333334") == 12.33
expect parse_temperature("-90") == -90 and parse_temperature("60") == 60
expect parse_temperature("-90.01") is none and parse_temperature("60.01") is none
expect ["-99.9", "9999", "NaN", "inf", "1e300", "warm"].all(text => parse_temperature(text) is none)
