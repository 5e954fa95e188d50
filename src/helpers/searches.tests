// Runs the search for breaks by itself, without files or a choice of neighbors.
import ../breaks { Break, MinSupport }
import ../copies
import ../homogenize { find_breaks }
import ../records { Station }
import ./synthetic { Jump, separate }

// Makes every station a neighbor of every other.
pub fn all_pairs(count: Size) -> List<List<Size>> {
  everyone: List<Size> = List.filled_by(count, station => station)
  everyone.map(own => everyone.filter(other => other != own))
}

// Makes every station a neighbor of all but its copies.
pub fn strangers(groups: [Size]) -> List<List<Size>> {
  neighbors = all_pairs(groups.size)
  List.filled_by(groups.size, own => neighbors[own].filter(other => groups[other] != groups[own]))
}

// Every break that's found when each station is a neighbor of every other.
pub fn search(stations: [Station], min_support: MinSupport = 3) -> List<Break> {
  find_breaks(stations, separate(stations), all_pairs(stations.size), min_support)
    .flat_map(history => history)
}

// The same by season, where copies aren't neighbors.
pub fn seasonal_search(stations: [Station], min_support: MinSupport = 3) -> List<Break> {
  groups = copies.find_groups(stations, 500.0)
  find_breaks(stations, groups, strangers(groups), min_support, by_season: true)
    .flat_map(history => history)
}

// The only part of a break that has one size.
pub fn whole(found: Break) -> breaks.Part {
  expect not found.is_seasonal()
  found.parts[0]
}

// Each part's season, and its size to the nearest half degree.
pub fn sizes_of(found: Break) -> Text {
  found.parts
    .map(part => "{part.season?.name else "all"} {(2.0 * F64(part.size)).round() / 2.0}")
    .join(", ")
}

pub fn outline(found: [Break]) -> List<Text> {
  found.map(each => "{each.station} in {each.month}: {sizes_of(each)}")
}

// The breaks are these and no others, to within a month and 0.15 degrees.
pub fn expect_breaks(found: [Break], jumps: [Jump]) {
  expect found.map(each => Int(each.station)) == jumps.map(each => each.station)
  for i, expected in jumps {
    expect (found[i].month - expected.month).abs() <= 1
    expect (F64(whole(found[i]).size) - expected.size()).abs() <= 0.15
  }
}
