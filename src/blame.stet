// Decides which station of a pair caused a step. A station that moves leaves a step in all of its
// pairs, and each of its neighbors has a step in just one. So the station that's common to the most
// steps is blamed for them, and those can't then count against anyone else.
import parallel
import ./breaks { MinSupport }
import ./records { Month, Moved, Station }
import ./steps { Step }

// Two pairs that date a step this many months apart may still have seen the same one.
const slack = 2

// The steps in `first` minus `second`.
pub data Pair { first: Size, second: Size, steps: List<Step> }

// A date at which a station seems to have moved, and the total score of the steps that say so. If
// most of those differ by season, `moved` has the seasons in which most of them show.
pub data Charge { month: Month, score: F64, moved: Moved? = none }

// A step as one station of its pair sees it. The other station's sighting has the same id.
// `group` is the neighbor's group of copies.
type Sighting { id: Size, neighbor: Size, group: Size, step: Step }

// The evidence that a station moved at the time of its sighting number `anchor`.
type Case { station: Size, anchor: Size, votes: Size, score: F64 }

// Each station's sightings, with one group's next to each other, and one neighbor's too.
type Evidence { sightings: List<List<Sighting>>, step_count: Size }

// The station that each step has been put down to, by the step's id.
type Culprits = List<Size?>

// What one round of blame decides: each step's culprit, and each station's charges.
type Blame { culprits: Culprits, charges: List<List<Charge>> }

fn Evidence.new(groups: [Size], pairs: [Pair]) -> Evidence {
  var sightings = List.filled(groups.size, List<Sighting>()), id = 0
  for pair in pairs {
    for step in pair.steps {
      sightings[pair.first].push(Sighting {
        id,
        neighbor: pair.second,
        group: groups[pair.second],
        step,
      })

      sightings[pair.second].push(Sighting {
        id,
        neighbor: pair.first,
        group: groups[pair.first],
        step: step.mirrored(),
      })

      id += 1
    }
  }

  for edit own in sightings { own.sort_by_int(sighting => sighting.group) }
  Evidence { sightings, step_count: id }
}

fn may_be_at(step: Step, month: Month) -> Bool {
  step.earliest - slack <= month <= step.latest + slack
}

// The unexplained sightings that fit the anchor's date and direction, one for each neighbor.
fn Evidence.fitting(self, station: Size, anchor: Size, culprits: Culprits) -> List<Sighting> {
  Sighting { id, step, .. } = @sightings[station][anchor]
  if culprits[id] is not none { return [] }
  fitting = @sightings[station].filter(other => {
    may_be_at(other.step, step.month) and other.step.is_like(step) and culprits[other.id] is none
  })

  clearest_of_each(fitting, sighting => sighting.neighbor)
}

// A group of copies votes once, with its clearest sighting.
fn Evidence.voters(self, station: Size, anchor: Size, culprits: Culprits) -> List<Sighting> {
  clearest_of_each(@fitting(station, anchor, culprits), sighting => sighting.group)
}

// Sightings that have the same key are next to each other.
fn clearest_of_each(sightings: [Sighting], key: fn(Sighting) -> Size) -> List<Sighting> {
  var clearest = List<Sighting>()
  for sighting in sightings {
    if edit clearest.last() is some(latest) and key(latest) == key(sighting) {
      if sighting.step.score > latest.step.score { latest = sighting }
    } else {
      clearest.push(sighting)
    }
  }

  clearest
}

fn case_of(station: Size, anchor: Size, voters: [Sighting]) -> Case {
  Case { station, anchor, votes: voters.size, score: voters.sum(voter => voter.step.score) }
}

fn is_stronger(a: Case, b: Case) -> Bool {
  (a.votes, a.score, a.station, a.anchor) > (b.votes, b.score, b.station, b.anchor)
}

// The median of the steps' dates. A step at a gap has no one date, so it only pulls the median
// toward the months that it fits, and leaves the choice among those to the other steps.
fn median_month(steps: [Step]) -> Month {
  ends = steps
    .flat_map(step => if step.has_gap { [step.earliest, step.latest] } else { [step.month; 2] })
    .sorted()
  median = steps.map(step => step.month).sorted()[(steps.size - 1) / 2]

  // The months between the two middle ends are those nearest, in total, to all of the steps.
  median.clamp(ends[steps.size - 1], ends[steps.size])
}

// Whether most of the steps fit a known change. One whose gap hides the difference between that
// month and the median has no say.
fn is_dated_by(known: Month, median: Month, steps: [Step]) -> Bool {
  judges = steps.filter(step => not (step.has_gap and step.fits(known) and step.fits(median)))
  judges.is_empty() or 2 * judges.count(step => step.fits(known)) > judges.size
}

fn agreed_seasons(voters: [Sighting]) -> Moved? {
  if 2 * voters.count(voter => voter.step.is_seasonal) <= voters.size { return none }
  var moved: Moved = [false; 4]
  for season in 0..moved.size {
    moved[season] = 2 * voters.count(voter => voter.step.directions[season] != 0) > voters.size
  }

  moved
}

// Of the steps' dates, the one that fits the most of them, and is nearest to the median. For a jump
// in one season, a single doubtful reading puts a pair's date out by most of a year.
fn best_fitting_month(steps: [Step]) -> Month {
  median = median_month(steps)
  steps
      .map(step => step.month)
      .max_by(month => (steps.count(step => step.fits(month)), -(month - median).abs()))
    else median
}

// The median of the voters' dates, unless a known change dates the break.
fn agreed_month(station: Station, voters: [Sighting]) -> Month {
  steps = voters.map(voter => voter.step)
  median = if agreed_seasons(voters) is some(moved) and moved.has(false) {
    best_fitting_month(steps)
  } else {
    median_month(steps)
  }

  station.changes
      .map(change => change.month)
      .filter(month => is_dated_by(month, median, steps))
      .min_by(month => (month - median).abs())
    else median
}

// Blames the steps on stations, the strongest case first.
fn Evidence.blame(self, stations: [Station], min_support: MinSupport) -> Blame {
  var culprits = List.filled<Size?>(@step_count, none)
  cases = parallel.filled_by(stations.size, station => {
    List
      .filled_by(@sightings[station].size, anchor => {
        case_of(station, anchor, @voters(station, anchor, culprits))
      })
      .filter(case => case.votes >= min_support)
  })

  var queue = Heap.of(cases.flat_map(own => own), is_stronger)
  var charges = List.filled(stations.size, List<Charge>())
  while queue.pop(is_stronger) is some(queued) {
    // A case only ever loses votes, so one that still has all of its own is the strongest.
    voters = @voters(queued.station, queued.anchor, culprits)
    if voters.size < min_support { continue }
    current = case_of(queued.station, queued.anchor, voters)
    if current.votes < queued.votes {
      queue.push(current, is_stronger)
      continue
    }

    for sighting in @fitting(current.station, current.anchor, culprits) {
      culprits[sighting.id] = current.station
    }

    month = agreed_month(stations[current.station], voters)
    charges[current.station].push(Charge {
      month,
      score: current.score,
      moved: agreed_seasons(voters),
    })
  }

  Blame { culprits, charges }
}

// Whether `step` dates a jump that `vague` could only place somewhere in its gap.
fn narrows(step: Step, vague: Step) -> Bool {
  vague.fits(step.month)
    and step.is_like(vague)
    and (not step.has_gap or 2 * (step.latest - step.earliest) <= vague.latest - vague.earliest)
}

// Whether `needed` groups saw the station jump at one time within this step's gap, in steps that
// aren't their own doing.
fn Evidence.accounts_for(
  self,
  station: Size,
  vague: Step,
  needed: Int,
  culprits: Culprits,
) -> Bool {
  own = @sightings[station].filter(sighting => {
    narrows(sighting.step, vague) and culprits[sighting.id] != sighting.neighbor
  })

  own.any(anchor => {
    witnesses = own.filter(other => may_be_at(other.step, anchor.step.month))
    Set.of(witnesses.map(witness => witness.group)).size >= needed
  })
}

// Jumps that its neighbors made years apart all fit one date at a station that was closed. So a
// step in a gap is no evidence if the neighbor is seen to have jumped then, even without the
// support to be charged.
fn Evidence.without_explained_gaps(self, culprits: Culprits, min_support: MinSupport) -> Evidence {
  // It takes two groups to show that a jump is the neighbor's, since one pair can't tell which of
  // its stations moved. But the closed station would have been one of that jump's supporters, so a
  // jump that has just enough is seen by one fewer than `min_support`.
  needed = min(2, min_support - 1)
  sightings = @sightings.map(own => {
    own.filter(each => {
      not (each.step.has_gap
        and @accounts_for(each.neighbor, each.step.mirrored(), needed, culprits))
    })
  })

  Evidence { sightings, step_count: @step_count }
}

// Returns each station's charges, the best supported first.
pub fn assign(
  stations: [Station],
  groups: [Size],
  pairs: [Pair],
  min_support: MinSupport,
) -> List<List<Charge>> {
  // The first round only tells whose each step is, which shows the gaps that a neighbor explains.
  var evidence = Evidence(groups, pairs)
  culprits = evidence.blame(stations, min_support).culprits
  evidence = evidence.without_explained_gaps(culprits, min_support)
  evidence.blame(stations, min_support).charges
}
