// Decides whether a break is sized by season.
import ./breaks { Break, MinSupport, Testimony }
import ./copies
import ./records { Degrees, Month, Record, Season }
import ./suspects { Finding }

// What a neighbor finds in each season. It's none for a season on which it has no say.
pub data Witness { neighbor: Size, findings: List<Finding?> } where findings.size == Season.all.size

pub fn Witness.finding(self, season: Season) -> Finding? { @findings[Int(season)] }

// Returns the break with its sizes by season, or none if the rules for one size have to decide.
// `standing` says which of a group of copies speaks for it.
pub fn confirm(
  station: Size,
  record: Record,
  month: Month,
  witnesses: [Witness],
  groups: [Size],
  standing: fn(Size) -> (Bool, Int),
  min_support: MinSupport,
) -> Break? {
  testimonies = Season.all.map(season => {
    ask(witnesses, groups, standing, witness => witness.finding(season)?.step)
  })

  // A season that too few can measure would be left behind when the others moved.
  is_measurable = record.readings[..record.position(month)].all(reading => {
    testimonies[Int(records.season_of(reading.month))].size >= min_support
  })

  if not is_measurable or not differs(witnesses, groups, standing, min_support) { return none }
  breaks.confirm_by_season(station, month, testimonies, min_support)
}

// Whether the neighbors agree that one season rose more than another. Only those with a say on both
// are asked, so one that lacks summers can't outvote those that see a jump in them.
fn differs(
  witnesses: [Witness],
  groups: [Size],
  standing: fn(Size) -> (Bool, Int),
  min_support: MinSupport,
) -> Bool {
  Season.all.any(second => {
    Season.all[..Int(second)].any(first => {
      testimony = ask(witnesses, groups, standing, witness => {
        suspects.compare(try witness.finding(first), try witness.finding(second))
      })

      breaks.is_agreed(testimony, min_support)
    })
  })
}

// Has one answer from each group that can give one.
fn ask(
  witnesses: [Witness],
  groups: [Size],
  standing: fn(Size) -> (Bool, Int),
  question: fn(Witness) -> Degrees?,
) -> Testimony {
  var testimony = Map<Size, Degrees>()
  for witness in witnesses {
    if question(witness) is some(answer) { testimony[witness.neighbor] = answer }
  }

  copies.one_voice_each(testimony, groups, standing)
}
