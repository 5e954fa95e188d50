// Decides whether a break is sized by season.
import ./breaks { Break, MinSupport, Testimony }
import ./copies
import ./records { Degrees, Month, Record, Season }
import ./suspects { Finding }

// What a neighbor finds in each season. It's none for a season on which it has no say.
pub data Witness { neighbor: Size, findings: List<Finding?> } where findings.size == Season.all.size

pub fn Witness.finding(self, season: Season) -> Finding? { @findings[Int(season)] }

// Returns the break with its sizes by season, or none if the rules for one size have to decide.
// `standing` says which of a group of copies speaks for it.
pub fn confirm(
  station: Size,
  record: Record,
  month: Month,
  witnesses: [Witness],
  groups: [Size],
  standing: fn(Size) -> (Bool, Int),
  min_support: MinSupport,
) -> Break? {
  claim if result is some(found) {
    found.station == station and found.month == month and every part in found.parts {
      part.season is some(season)
        and part.supporters.size >= min_support
        and copies.are_distinct(part.supporters, groups)
        and is_from(part.supporters, witnesses, season)
    }
  }

  // Each season's majority is counted among all who have a say on it, and a group counts once.
  claim before breaks.confirm_by_season(_, _, testimonies, _) {
    every season: Season {
      Int(season) < testimonies.size
        and is_full_count(testimonies[Int(season)], witnesses, groups, season)
    }
  }

  // No earlier reading is left behind for want of neighbors that can measure its season.
  claim before breaks.confirm_by_season(_, _, testimonies, _) {
    every reading in record.readings {
      if reading.month < month {
        testimonies.get(Int(records.season_of(reading.month))) is some(testimony)
          and testimony.size >= min_support
      }
    }
  }

  testimonies = Season.all.map(season => testimony_on(season, witnesses, groups, standing))

  // A season that too few can measure would be left behind when the others moved.
  is_measurable = record.readings[..record.position(month)].all(reading => {
    testimonies[Int(records.season_of(reading.month))].size >= min_support
  })

  if not is_measurable or not differs(witnesses, groups, standing, min_support) { return none }
  breaks.confirm_by_season(station, month, testimonies, min_support)
}

// Each step is one that its neighbor found in this season.
pub spec fn is_from(testimony: Testimony, witnesses: [Witness], season: Season) -> Bool {
  every neighbor, step in testimony {
    any witness in witnesses {
      witness.neighbor == neighbor and witness.finding(season)?.step == step
    }
  }
}

spec fn is_full_count(
  testimony: Testimony,
  witnesses: [Witness],
  groups: [Size],
  season: Season,
) -> Bool {
  is_from(testimony, witnesses, season)
    and copies.are_distinct(testimony, groups)
    and every witness in witnesses {
      witness.finding(season) is none
        or any speaker, _ in testimony { groups.get(speaker) == groups.get(witness.neighbor) }
    }
}

// Whether the neighbors agree that one season rose more than another. Only those with a say on both
// are asked, so one that lacks summers can't outvote those that see a jump in them.
fn differs(
  witnesses: [Witness],
  groups: [Size],
  standing: fn(Size) -> (Bool, Int),
  min_support: MinSupport,
) -> Bool {
  Season.all.any(second => {
    Season.all[..Int(second)].any(first => {
      testimony = ask(witnesses, groups, standing, witness => {
        suspects.compare(try witness.finding(first), try witness.finding(second))
      })

      breaks.is_agreed(testimony, min_support)
    })
  })
}

fn testimony_on(
  season: Season,
  witnesses: [Witness],
  groups: [Size],
  standing: fn(Size) -> (Bool, Int),
) -> Testimony {
  claim is_full_count(result, witnesses, groups, season)

  ask(witnesses, groups, standing, witness => witness.finding(season)?.step)
}

// Has one answer from each group that can give one.
fn ask(
  witnesses: [Witness],
  groups: [Size],
  standing: fn(Size) -> (Bool, Int),
  question: fn(Witness) -> Degrees?,
) -> Testimony {
  var testimony = Map<Size, Degrees>()
  for done, witness in witnesses {
    invariant every neighbor, answer in testimony {
      any each in witnesses { each.neighbor == neighbor and question(each) == answer }
    }

    invariant every each in witnesses[..done] {
      question(each) is none or testimony.has(each.neighbor)
    }

    if question(witness) is some(answer) { testimony[witness.neighbor] = answer }
  }

  copies.one_voice_each(testimony, groups, standing)
}
