# Station Record Homogenizer

Moving a thermometer can look like a change in climate. This command finds such jumps in monthly
temperature records by comparing neighboring stations, decides which station is responsible, and
adjusts that station's past to the level of its present. It writes the adjusted records, and a log of
the jumps that it removed, which are called breaks.

A station is adjusted only when enough of its neighbors agree. Its readings from its last break on stay
exactly as recorded, missing months stay missing, and a step that every station shares is left alone.
Finding jumps is statistics and is sometimes wrong, and the program hasn't been tried on real records,
so read the [limits](#limits) before you rely on it.

## A first run
From the top of the project, build the program and run it on the six made-up stations in example/:

    stet release
    out/main --stations example/stations.csv --temperatures example/temperatures.csv \
      --changes example/changes.csv --out result

It prints:

    Found 2 breaks at 2 of 6 stations.

It also makes the folder result, which must be new unless you add `--replace`. In it, adjusted.csv is a
copy of the temperatures with only the adjusted cells changed, and breaks.csv is the log:

    station,month,size,support,neighbors,steps,known_change
    Brook,1985-06,-0.91,5,Ashby;Colne;Denby;Eaton;Frome,-0.92;-0.90;-0.91;-0.92;-0.91,1985-06 moved to the airfield
    Denby,1994-03,0.60,5,Ashby;Brook;Colne;Eaton;Frome,0.62;0.58;0.61;0.60;0.57,

From June 1985 on, Brook read 0.91 degrees colder, so its earlier readings were lowered by that much.
Five neighbors support that break, and `steps` has the step that Brook took against each of them. All
six stations also warm by a degree in 1988, and that stays.

## Your own records
The inputs are UTF-8 CSV files with a header. Rows and columns may come in any order, and there may
be other columns. A column's name may have any case or padding.

| Option | Columns |
|-|-|
| `--stations` | `station`, and `latitude` and `longitude` in degrees |
| `--temperatures` | `station`, `month` such as 1950-01, and `temperature` in Celsius |
| `--changes`, if you know of any equipment changes | `station`, `month` (the first with the new equipment) and, if you like, `description` |

For a missing month, leave the cell empty, write NA or leave the row out. A temperature outside -90 to
60 is refused, so that a code such as -99.9 is never taken for a reading. So are an unlisted station,
a repeated id and a repeated month.

| Option | Default | Meaning |
|-|-|-|
| `--min-support` | 3 | how many neighbors have to agree on a break, from 2 up to `--neighbors` |
| `--neighbors` | 20 | how many neighbors to seek for each month of a record |
| `--radius` | 500 | how far away a neighbor may be, in km |
| `--min-correlation` | 0.5 | how closely a neighbor's month-to-month changes have to follow the station's |
| `--seasonal` | off | also find breaks that differ by season, and size them by season |
| `--replace` | off | replace earlier results in `--out`, if it holds nothing else |

A station with fewer neighbors than `--min-support` is left as it is, and is named on standard error:

    homogenize: Eaton wasn't checked: it has 0 neighbors and needs 3

The exit code is then still 0. It's 1 for a mistake in a file, which is reported with its line, 2 for a
wrong option or a file that can't be read, and 3 if the folder is refused or can't be saved. A folder
that plainly can't be saved, as when its parent is missing, is refused before any input is read.

On four cores, 10,000 stations over 150 years (15 million rows) take about 50 seconds and 1.3 GB of
memory. With `--seasonal`, and yearly cycles to find, they take about 130 seconds in that memory.

## Rerunning into the same folder
With `--replace`, `--out` may also be a folder that holds only the plain files adjusted.csv and
breaks.csv, or one of them, or nothing. It gets just what a new folder would, whatever the earlier
run's options were, and no backup is kept. The earlier results stay there while the run lasts, and if
it's refused or fails. The one exception is a disk that stops working just after they're replaced,
and the message then says that the new results are in place.

Anything else is refused before the search: a file, a symbolic link, or a folder with any other entry,
even a hidden one. So is the working folder, and one whose adjusted.csv or breaks.csv is one of this
run's inputs.

    homogenize: can't replace result: it holds notes.txt

The new folder is written beside the old one, and the two are swapped in one step. So:
- You need to own the folder, to be able to write in it and beside it, and room for both sets of
  results.
- Other programs should open the folder by name each time. One that opens a file before the swap and
  the other after it gets one of each run.
- The folder keeps its permissions, less your umask, but not a group or access list of its own. The
  files get the permissions of any new file.
- A folder whose group has rights of its own, as with mode 750 or 775, is refused before the search
  unless a new folder beside it would get that group, since its readers would be locked out. To share
  results that way, run `chgrp readers PARENT && chmod g+s PARENT` once, on the folder that holds them,
  and use a umask that lets the group read, such as 022 or 027.
- On a disk that can't swap, such as NFS or SMB, the folder is missing for a moment. After a kill in
  that moment, the next run to reach its save puts the earlier one back first.
- A kill or a disk error can leave a hidden .partial-tree-of- folder beside it, until the next save.

## Breaks that differ by season
A move may warm only the summers, or warm them and cool the winters. With `--seasonal`, such a jump
is found too, and gets a size for each of DJF, MAM, JJA and SON in which enough neighbors support it.
A season without support isn't moved. The seasons go by calendar month in both hemispheres.

    Found 2 breaks at 1 of 5 stations.
    Sized by season: 1.

The log gains a column, and has a line for each size. In this one, from another made-up network,
summers before 1908 rise by 2.44:

    station,month,season,size,support,neighbors,steps,known_change
    Brook,1908-01,all,1.00,4,Ashby;Colne;Denby;Eaton,0.99;0.98;1.01;1.00,
    Brook,1916-03,JJA,1.44,4,Ashby;Colne;Denby;Eaton,1.44;1.45;1.44;1.50,1916-03 new screen

A neighbor can measure a season if it shares six of that season's readings with the station on each
side of the break. A break keeps one size unless its neighbors agree that it differs by season, and
`--min-support` of them can measure each season in which the station has earlier readings. So one
within about two years of an end of its record has one size, or stays if it cancels over the year.

**The readings can't date a jump among months whose seasons don't move.** One that first shows in
June may have happened at any time since the last August. The log gives the station's latest known
change in those months, or else the first reading that shows the jump, which may be up to nine months
late, or more after a gap. The adjusted readings are the same either way.

These figures are from `test/seasons.py 1000`, on made-up countries of 1,000 stations over a century.
A trend error is the root mean square over the stations, in degrees a century.

| Country | Measure | Without | With `--seasonal` |
|-|-|-:|-:|
| Every jump has one size | jumps of half a degree or more that are found | 95.7% | 95.7% |
| | breaks in the log that are genuine | 97.1% | 97.0% |
| | breaks that are sized by season | | 0.1% |
| | trend error in winter, and in summer | 0.16, 0.16 | 0.16, 0.16 |
| | time | 2.1 s | 4.4 s |
| Jumps have a yearly cycle of about 0.4 | trend error in winter, and in summer | 1.06, 1.08 | 0.48, 0.45 |
| | time | 2.0 s | 5.6 s |
| Every record is sound | records that are adjusted | 2.2% | 2.2% |
| | time | 0.7 s | 1.0 s |

Much of the error that's left is from cycles too faint for the neighbors to agree on. If every jump
cancels over the year, a run without the option has nothing to measure, and one with it takes a little
over four times as long. If each station has noise of its own that lasts for whole seasons, more sound
records are adjusted, with the option or without: one in seven, in one trial.

## Copied records
Archives often hold one record under several ids. Two stations within `--radius` of each other are
copies if they both have a reading in at least 36 months, and at least nine in ten of those readings
are equal, to the hundredth. A copy of a copy is in the same group.

Members of a group aren't neighbors of one another, and to any other station the group counts as one
neighbor. Each member is still checked, adjusted and logged under its own id. Each group gets a line
on standard error, and the exit code stays 0:

    homogenize: copies that count as one neighbor: Brook, Brook2, Brook3

A copy that's been rounded or shifted, or copied for only part of the months in common, may still
count separately.

## Limits
These come with no warning:
- **Noisier early years can get a sound station adjusted,** and old records often have them. In trials,
  that befell one or two in ten with twice the noise in their first thirty years. With three times the
  noise it was three or four in ten, or seven with `--seasonal`.
- **Many wild readings slow a run.** A wild reading is one that's far off, such as 2.53 for 25.3. With
  0 in one month of twenty, a run takes some 70 times as long, so write NA for a missing month. Wild
  readings aren't counted or named, and they're adjusted like any other.
- **A temperatures file that's cut short still replaces good results** with `--replace`, even if it has
  only its header. A listed station that has no readings isn't named.
- A drift at one station stays if it lasts the whole record. One that starts or stops may be removed as
  breaks, since a quick chain of real jumps looks the same. Two degrees over ten years are removed as
  two breaks of one degree, and over thirty years nearly half is removed.
- Fewer jumps are found among few stations.
- A jump can be hidden by three wild readings in a row, by known changes at its neighbors at about that
  time, or by its best neighbors all being replaced then. A higher `--neighbors` helps with the last.
- In a record of five years or less, a bad reading that's too small to tell from weather or noise can
  still tip a close case.
- If most of a closed station's neighbors jump within about twelve readings of one another, that can
  still pass for its own jump. If it jumped too, its jump may stay, or be sized net of theirs.
- Copies that count separately, or that aren't within `--radius` of one another, can get a sound station
  adjusted for their own jump.
- With `--seasonal`, one lone reading in a season that's otherwise closed can give a summer jump one
  size for the whole year, and two jumps within two years can be joined.

These come with a message:
- With `--seasonal`, a station whose weather nearly repeats from year to year can lose its neighbors,
  and is then named as unchecked. With the first 16 of 40 years filled with the station's monthly
  means, that happened in 21 of 30 networks, and with 12 years in none. Leaving those months empty
  avoids it.
- A file with two columns of one name is refused, even if they aren't used.

## What's proved
The proofs limit which breaks can be applied, and what those do to the readings. They don't show that a
break is real, or that a real one is found, so a search that found nothing would meet them all. They
start from the records as the program has read them, and end at the rows that it hands over to be saved.

These hold for every run that finishes:
- **Your options are used.** The search uses the `--neighbors`, `--radius`, `--min-correlation`,
  `--min-support` and `--seasonal` that you gave. Both files are written from the breaks that it finds.
- **Only temperatures change.** The header and each row that's read come out once, in order, with
  every other cell as it was. A missing temperature stays missing, and one from its station's last
  break on stays exactly as recorded.
- **The breaks explain every change.** An earlier temperature moves by the sizes of its station's later
  breaks, for its own season or for the whole year, and by nothing else. One that moves is rounded to
  hundredths.
- **Every size has its support.** At least `--min-support` distinct neighbors of the station support it.
  Each one's step goes the same way as the size, and is the final measurement against that neighbor.
  The size lies within the range of those steps.
- **The supporters are a majority.** Every neighbor against which a size can be measured is counted,
  and a group of copies counts once. The size passes just when enough of them agree, and those
  outnumber the rest and the station itself. So it fails if half of them see no step.
- **Neighbors are near and alike.** A neighbor is another station, and each of a pair is the other's
  neighbor. The distance and the correlation that the program works out for them meet your options.
- **Copies don't support one another.** Stations that are copies by the rule above are in one group.
  Members of a group are never neighbors, and no size has two supporters from one group.
- **Seasons are kept apart.** A break has one size, or at most one for each season, and without
  `--seasonal` it always has one. It's sized by season only if `--min-support` neighbors were counted
  for each season in which the station has earlier readings.
- **Breaks are spaced out.** A station's breaks are in order, with at least twelve readings between any
  two, and between each and the ends of the record.
- **A shared change cancels.** A change that two stations share leaves their difference exactly the
  same.
- **No column is mistaken for another.** A column that's read is the only one with its name, whatever
  the case or padding.
- **Only `--out` is written.** It's saved once, and may replace a folder only with `--replace`. The only
  other change to any file is a trial of that save, which is abandoned with no file added.
- **`--out` is checked first.** Before any input is read, that trial was made, and `--out` was found to
  be missing or, with `--replace`, to hold no names but adjusted.csv and breaks.csv.

Some things are checked as the program runs, and would stop it if they failed: that a record's months
are in order, that no station is measured against itself, and any arithmetic or index that isn't
proved safe.

## What's only tested
Everything else is only tested. A test tries chosen or random inputs, so it can miss a fault.

**Finding the breaks.** Finding, dating, blaming and measuring them are only tested. On the made-up
country in test/benchmark.py, the program finds 96% of the jumps of half a degree or more, and 97% of
the log is genuine. Tests on random networks check these things:
- A step that every station shares is never removed, even if it's in only some seasons. It can make
  stations look more alike, and so change who their neighbors are. The command then logs exactly what
  those neighbors find in the records without the step.
- Each supporter meets the radius and the correlation, and its step is in the two stations' readings,
  by separate plain calculations. That step leaves out the pair's other jumps, even unadjusted ones.
- A large jump is dated to within two months, so long as one neighbor has readings then.
- A closed station takes none of its neighbors' jumps, within the limit above.
- A jump is removed whatever months of the year the station is read in, and a clear jump is found beside
  a larger one in a record of five to ten years.
- One wild reading, or two in a row, leave a station the same possible neighbors as empty cells would.
  No single bad reading hides a clear jump, within the limit above.
- With `--seasonal`, a large jump in any seasons moves just those, at its own station, and doesn't
  decide whether the station is checked. Each seasonal break has its neighbors' six readings, and its
  date, by separate plain calculations. One odd season, or noisy winters, seldom make a break.

Also only tested are that a break is kept once it passes, when a known change stops a neighbor from
agreeing, which neighbors can measure a season, and whether the seasons differ.

**Choosing the neighbors.** Working out distances and correlations, finding the wild readings and jumps
that those leave out, and taking the best stations for each month are only tested.

**Copies.** It's only tested that no other station joins a group, that the right member stands for it,
and that it counts once toward `--neighbors`, in blame and in warnings. On random networks, supplying
whole records again changes no break, and each copy gets its original's. For partial and edited copies,
the groups are those of a separate plain calculation.

**Reading and writing.** Reading the files into each station's place, readings and changes is only
tested, and so are the text of the log and writing the files. On random files with shuffled rows and
columns, other columns and several adjusted stations, the log explains every cell of adjusted.csv.

**Saving the folder.** These are only tested, as root, and mostly on a simulated disk that enforces only
the owner's rights:
- A symbolic link is refused, and so are earlier results that aren't plain files, or that are inputs.
- For random owners, groups, modes and paths, a run either saves its results or is refused before any
  input is read.
- The folder is checked again just before the swap. A file that's put in it after that check is lost.
- The two files appear together or not at all, even after a kill, a power cut or a second run at the
  same time. Without `--replace`, nothing is overwritten. With it, the folder has the earlier results
  or the new ones, and a run that fails at a mistake or at any one disk error leaves the earlier ones.

## For programmers
The program follows the pairwise method of Menne and Williams (2009), in a simpler form. The names in
parentheses are modules in src/, where main.stet runs these steps and homogenize.stet leads 3 to 5.

1. `--out` is checked (destination), and the files are read (input, records). 2. Copies are grouped
(copies), and each station gets its best correlated neighbors (neighbors, weather). A wild reading, or
two in a row, is left out of the correlations (slips). 3. Each pair is subtracted (differences),
cleared of its bad readings and its yearly cycle (strays, cycles, series), and tested for steps
(steps, scores). 4. The station common to the most steps at one date is blamed for them, then the next
(blame). 5. Each suspected break is measured against every neighbor, between the pair's other steps
(suspects, hearings). If enough agree, its size is the median of what they saw (sizing, breaks). 6.
Each reading moves by the sizes of its station's later breaks (adjust), and both files are written and
saved (output, destination).

With `--seasonal`, each pair is also split into its seasons, each with its own noise (seasons), and
tested for steps with four sizes. Each suspected break is measured season by season, and is sized that
way if the neighbors agree.

A module's claims are at the top of its functions, and src/promises.stet defines the terms of the
search's. A module's own tests are beside it. src/tests has a file for each subject that spans several
modules, src/helpers has what the tests share, and the scripts in test/ try the built program.
`stet prove --thorough` and `stet test --thorough --scripts` check everything. NOTES.md has the rules
that must always hold, and the finer ones that this page leaves out.
