// What stays the same throughout one search for breaks.
import ./breaks { MinSupport }
import ./records { Station }

// `groups` has each station's group of copies, and `neighbors` lists its neighbors. Unless
// `by_season` is set, every break has one size.
pub data Study {
  stations: [Station],
  groups: [Size],
  neighbors: [List<Size>],
  min_support: MinSupport,
  by_season: Bool = false,
} where groups.size == stations.size, neighbors.size == stations.size
