// Turns what the neighbors found at a suspect into a break, with one size or with sizes by season.
import ./breaks { Break, Testimony }
import ./copies
import ./records { Degrees, Season }
import ./study { Study }
import ./suspects { Finding, Suspect }

// What each neighbor is asked about: the four seasons, or else none, which is the whole year.
pub fn seasons_asked(by_season: Bool) -> List<Season?> {
  if by_season { [:djf, :mam, :jja, :son] } else { [none] }
}

// Where a season is in that list.
pub fn position_of(season: Season?) -> Int {
  if season is some(one) { Int(one) } else { 0 }
}

// What a neighbor finds in each season that it's asked about, or none where it has no say.
pub data Witness { neighbor: Size, findings: List<Finding?> }
  where findings.size == 1 or findings.size == Season.all.size

pub fn Witness.finding(self, season: Season?) -> Finding? { try @findings.get(position_of(season)) }

// The witnesses to one of a station's suspects.
pub data Panel { study: Study, station: Size, suspect: Suspect, witnesses: List<Witness> }
  where station < study.stations.size

// Returns the break with one size, if it has its support.
pub fn Panel.size_once(self) -> Break? {
  claim if result is some(found) { is_verdict_of(found, self, false) }

  // The majority is counted among all who can be asked, and a group counts once, for or against.
  claim before breaks.confirm(_, _, testimony, _) { is_full_count(testimony, self, none) }

  breaks.confirm(@station, @suspect.month, @testimony_on(none), @study.min_support)
}

// Returns the break with its sizes by season, or none if the rules for one size have to decide.
pub fn Panel.size_by_season(self) -> Break? {
  claim if result is some(found) { is_verdict_of(found, self, true) }

  // Each season's majority is counted among all who have a say on it, and a group counts once.
  claim before breaks.confirm_by_season(_, _, testimonies, _) {
    every season: Season {
      Int(season) < testimonies.size and is_full_count(testimonies[Int(season)], self, season)
    }
  }

  // No earlier reading is left behind for want of neighbors that can measure its season.
  claim before breaks.confirm_by_season(_, _, testimonies, _) {
    every reading in @study.stations[@station].record.readings {
      if reading.month < @suspect.month {
        testimonies.get(Int(records.season_of(reading.month))) is some(testimony)
          and testimony.size >= @study.min_support
      }
    }
  }

  testimonies = Season.all.map(season => @testimony_on(season))

  // A season that too few can measure would be left behind when the others moved.
  record = @study.stations[@station].record
  is_measurable = record.readings[..record.position(@suspect.month)].all(reading => {
    testimonies[Int(records.season_of(reading.month))].size >= @study.min_support
  })

  if not is_measurable or not @sees_seasons_differ() { return none }
  breaks.confirm_by_season(@station, @suspect.month, testimonies, @study.min_support)
}

// Whether the neighbors agree that one season rose more than another. Only those with a say on both
// are asked, so one that lacks summers can't outvote those that see a jump in them.
fn Panel.sees_seasons_differ(self) -> Bool {
  Season.all.any(second => {
    Season.all[..Int(second)].any(first => {
      testimony = @ask(witness => {
        suspects.compare(try witness.finding(first), try witness.finding(second))
      })

      breaks.is_agreed(testimony, @study.min_support)
    })
  })
}

fn Panel.testimony_on(self, season: Season?) -> Testimony {
  claim is_full_count(result, self, season)

  @ask(witness => witness.finding(season)?.step)
}

// Has one answer from each group that can give one.
fn Panel.ask(self, question: fn(Witness) -> Degrees?) -> Testimony {
  var testimony = Map<Size, Degrees>()
  for done, witness in @witnesses {
    invariant every neighbor, answer in testimony {
      any each in @witnesses { each.neighbor == neighbor and question(each) == answer }
    }

    invariant every each in @witnesses[..done] {
      question(each) is none or testimony.has(each.neighbor)
    }

    if question(witness) is some(answer) { testimony[witness.neighbor] = answer }
  }

  copies.one_voice_each(testimony, @study.groups, member => @standing(member))
}

// Decides which of a group of copies speaks for it. A known change under one id happened to them
// all, so that one comes first. Otherwise it's the one that can measure best.
fn Panel.standing(self, member: Size) -> (Bool, Int) {
  neighbor = @study.stations[member]
  (@suspect.excuses(@study.stations[@station], neighbor), @suspect.readings_around(neighbor.record))
}

// The break is at the panel's suspect, and enough of its witnesses support each size.
pub spec fn is_verdict_of(found: Break, panel: Panel, by_season: Bool) -> Bool {
  found.station == panel.station
    and found.month == panel.suspect.month
    and every part in found.parts {
      (part.season is not none) == by_season
        and part.supporters.size >= panel.study.min_support
        and copies.are_distinct(part.supporters, panel.study.groups)
        and is_from(part.supporters, panel.witnesses, part.season)
    }
}

// Each step is one that its neighbor found in this season.
spec fn is_from(testimony: Testimony, witnesses: [Witness], season: Season?) -> Bool {
  every neighbor, step in testimony {
    any witness in witnesses {
      witness.neighbor == neighbor and witness.finding(season)?.step == step
    }
  }
}

spec fn is_full_count(testimony: Testimony, panel: Panel, season: Season?) -> Bool {
  groups = panel.study.groups
  is_from(testimony, panel.witnesses, season)
    and copies.are_distinct(testimony, groups)
    and every witness in panel.witnesses {
      witness.finding(season) is none
        or any speaker, _ in testimony { groups.get(speaker) == groups.get(witness.neighbor) }
    }
}
