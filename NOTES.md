# Notes

## Open questions about the spec
None.

## Rules that must always hold
1. A station is adjusted only when enough distinct neighbors agree on the break and its direction.
   A size for one season needs that agreement in that season.
2. The log explains every change. A reading moves by its station's later breaks, each by its one size
   or by its size for that reading's season, and by nothing else. So readings from a station's last
   break on stay exactly as recorded.
3. Missing months stay missing, and no reading is lost.
4. A step shared by every station is never removed, even if it's in one season only.
5. One station's jump is blamed on that station, and not on a neighbor, even one that was closed.
6. A slip in one reading doesn't hide a jump that's otherwise clear.
7. Copies of one record never count as more than one neighbor, and never vouch for each other.
8. Adjusted records never come without their log, and nothing is overwritten but earlier results:
   never an input, only with `--replace`, and only by a run that succeeds. The one exception is a disk
   that stops just after the swap, and then the message says which results are there.

## Other rules that a user would notice
These are the ones that neither SPEC.md nor README.md gives.

### The files
- Readings are rounded to hundredths for the search, and an adjusted one is written with two decimals.
- adjusted.csv keeps every other cell's text, but has LF line endings, only the quotes it needs, and
  no blank lines or byte-order mark.
- The log is in order of station id and month. In its lists, an id with a semicolon is quoted.

### Neighbors and copies
- Two stations are neighbors if either chose the other, so a station may have more than `--neighbors`.
  They have to share 36 month-to-month changes, and both have to vary from year to year.
- A station that has too few neighbors in only some of its years isn't named as unchecked.
- A group of copies is ranked as a neighbor by its best correlated member. A station that chooses it
  gets each suitable member that has a month that it needs.
- Of the members that can be asked about a break, one speaks for the group and is the one that the
  log names: the one with the most readings within ten years, on its shorter side, or the first by
  id in a tie. But if any of them is excused by a known change, the group can't agree.
- The lines about copies come before the other warnings, in order of their first id, and the ids in
  each are in the log's order. Every member counts as a station in the summary.

### Agreeing on a break
- A break's majority is counted among the station itself and those of its neighbors that share six
  readings with it on each side. A neighbor agrees if it sees a step of two standard errors.
- A neighbor can't agree if it has a suspected break of its own within six shared readings, or if it
  has a known change within five readings and the station has none.
- A known change lowers the bar for noticing a step in its month, and dates a break if most pairs fit
  that month, but the break needs the same support as any other. The log names the nearest known
  change within five readings.
- Nothing is said of a clear jump that's left alone. It may lack support, have too few neighbors in
  its years, be near an end of the record, or lie in a gap during which several neighbors jumped.

### Steps that many stations take
- If all but a few stations step together, the few are adjusted, unless the others have known
  changes then. Differences can't tell that from the few stepping the other way.
- Only the part of a step that's the same in the same month is shared. A station that steps further
  than the rest is adjusted by the excess.
- An equipment rollout is removed only if it's slow. While most neighbors step at about the same
  time, none has a majority, so the rollout stays like any shared step. For 20 stations that each step
  by half a degree, it stays if it takes a year, and is each station's own break if it takes ten. In
  between it goes either way, and usually as a whole: one of three years is mostly removed from
  stations with 0.2 degrees of noise, and stays at 0.3.

### Dates and sizes
- Jumps that are found less than twelve readings apart become one break with their combined size,
  however long the chain. The middle of a chain can pass for a drift, and then the jumps that were
  found share its whole size.
- If a jump is too near an end of the record to be a break, another that's less than twelve readings
  from it stays too, unless it's about twice as large or more.
- A break's size is measured from at most 120 shared readings on each side, and not past another
  clear step in the pair, even one that isn't adjusted. One within six shared readings counts as part
  of the break. A neighbor can't agree if such steps undo more than half of what it sees.
- A size compares each calendar month only with itself. So a jump as a summer station opens all year
  is measured from its summers, and a change of schedule with no month in common shows no jump.
- A pair that lacks three months in a row at a step leaves the date within that gap to the other
  pairs. If all lack them, and no change is known, the break is dated at their next shared reading.
- A step in a pair's gap doesn't count toward blaming one station if two others (or one, with
  `--min-support 2`) saw its neighbor jump that way within the gap, even if that jump isn't adjusted.
  A neighbor's unadjusted jump the other way is still part of the step that it reports.

### Wild readings
- One or two wild readings in a row are left out of the tests for steps, as they are of the
  correlations. They still count toward the 36 changes that a pair needs.
- For correlations, a reading is wild if it stands out of its record, and is six of that record's
  standard deviations from the median of what the five nearest stations show. So a smaller slip still
  counts, and so does anything that most of them share, such as freak weather.
- Two readings at a new level and then one back at the old, just before a step, are taken for one slip
  after an earlier step, and not for two slips before a later one. The same goes in reverse.

### With `--seasonal`
- A clear change in a station's yearly cycle, or a step of six times the usual change from month to
  month, is left out of its correlations only with this option. In a few years, a jump can be too
  faint for that and still cost the station its neighbors.
- The neighbors agree that a break differs by season if they agree, as they would on a break, that
  one season rose more than another by two standard errors. Only those that can measure both count.
- The `--min-support` neighbors that can measure a season may differ from season to season. If no
  season has its support, the rules for one size decide.
- A season is measured from at most 30 of its shared readings on each side. A neighbor can't measure
  it if another of the station's suspected breaks leaves fewer than three of them, and can't agree if
  one of its own does. So breaks a year apart can each be sized by season.
- A neighbor is also excused if its known change lies anywhere among the months that a jump in only
  some seasons could date from, and the station has none within five readings.
- A break keeps the date at which it was found if its best one would be within twelve readings of
  another suspected break, or of an end of the record.
- A wild reading, one odd summer, winters that are always noisier and, usually, a steady drift in one
  season aren't breaks. In measuring a season, an odd year of it counts as the years beside it do,
  unless the season before or after was off in the same way. It stays in the records. Two odd summers
  in a row may be two breaks.
- A season that's first read after a break may have moved too, so the date never passes its readings.
  Where a schedule changes, a season's first or last year is never taken for an odd one.
- The count in `Sized by season:` has no thousands separator.

### Saving `--out`
- Because the save is tried before any input is read, a hidden folder appears beside `--out` for a
  moment, even in a run that then fails.
- With `--replace`, the two files are known by their exact names, and not by what's in them. A link or
  a folder with one of those names is another entry. Names are ordered by their bytes, so Z comes
  before a.
- An input is in the folder if its path leads there, even through symbolic links. A hard link
  elsewhere keeps its contents, so it's allowed. Another entry is named before an input is.
- A folder that's to be replaced has to be given by a path that ends in its own name, with or without
  a slash, so `.` and `out/.` are refused.
- What's put in the folder during the search is kept, and the run is refused once the new files are
  written.
- Once the new results have replaced the earlier ones, a summary that can't be printed is only a
  warning, and the exit code is 0. So is a disk error, if a second try at making the swap last succeeds.
