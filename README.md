# Station Record Homogenizer

Moving a thermometer can look like a change in climate. This command finds such jumps in monthly
temperature records by comparing neighboring stations, decides which station is responsible, and
adjusts that station's past to the level of its present.

## Running it
Build it with `stet release`, which writes out/main. Then:

    out/main --stations example/stations.csv --temperatures example/temperatures.csv \
      --changes example/changes.csv --out result

It prints

    Found 2 breaks at 2 of 6 stations.

and makes the folder result, which must be new unless you add `--replace`. In it, adjusted.csv is a
copy of the temperatures with only the adjusted cells changed, and breaks.csv is the log:

    station,month,size,support,neighbors,steps,known_change
    Brook,1985-06,-0.91,5,Ashby;Colne;Denby;Eaton;Frome,-0.92;-0.90;-0.91;-0.92;-0.91,1985-06 moved to the airfield
    Denby,1994-03,0.60,5,Ashby;Brook;Colne;Eaton;Frome,0.62;0.58;0.61;0.60;0.57,

From June 1985 on, Brook read 0.91 degrees colder, so its earlier readings were lowered by that much.
`steps` is what each supporting neighbor saw. All six of these made-up stations also warm by a degree
in 1988, and that stays.

The inputs are UTF-8 CSV files with a header. Rows and columns may come in any order, and there may
be other columns.

| Option | Columns |
|-|-|
| `--stations` | `station`, and `latitude` and `longitude` in degrees |
| `--temperatures` | `station`, `month` such as 1950-01, and `temperature` in Celsius. For a missing month, leave the cell empty, write NA or leave the row out |
| `--changes`, if you have any | `station`, `month` (the first with the new equipment) and, if you like, `description` |

| Option | Default | Meaning |
|-|-|-|
| `--min-support` | 3 | how many neighbors have to agree on a break, at least 2 |
| `--neighbors` | 20 | how many neighbors to seek for each month of a record |
| `--radius` | 500 | how far away a neighbor may be, in km |
| `--min-correlation` | 0.5 | how closely a neighbor's month-to-month changes have to follow the station's |
| `--seasonal` | off | also find breaks that differ by season, and size them by season |
| `--replace` | off | replace earlier results in `--out`, if it holds nothing else |

The exit code is 1 for a mistake in a file, which is reported with its line, 2 for a wrong option or
a file that can't be read, and 3 if the folder is refused or can't be saved. One that plainly can't
be, as when its parent is missing, is refused before any input is read.

### Rerunning into the same folder
With `--replace`, `--out` may also be a folder that holds only the plain files adjusted.csv and
breaks.csv, or one of them, or nothing. It gets just what a new folder would, whatever the earlier
run's options were, and no backup is kept. The earlier results stay there while the run lasts, and if
it's refused or fails. The one exception is a disk that stops working just after they're replaced,
and the message then says that the new results are in place.

Anything else is refused before the search: a file, a symbolic link, or a folder with any other entry,
even a hidden one. So is the working folder, and one whose adjusted.csv or breaks.csv is one of this
run's inputs.

    homogenize: can't replace result: it holds notes.txt

The new folder is written beside the old one, and the two are swapped in one step. So:
- You need to own the folder, to be able to write in it and beside it, and room for both sets of results.
- Other programs should open the folder by name each time. One that opens a file before the swap and
  the other after it gets one of each run.
- The folder keeps its permissions, less your umask, but not a group or access list of its own. The
  files get the permissions of any new file.
- A folder whose group has rights of its own, as with mode 750 or 775, is refused before the search
  unless a new folder beside it would get that group, since its readers would be locked out. To share
  results that way, run `chgrp readers PARENT && chmod g+s PARENT` once, on the folder that holds them,
  and use a umask that lets the group read, such as 022 or 027.
- On a disk that can't swap, such as NFS or SMB, the folder is missing for a moment. After a kill in
  that moment, the next run to reach its save puts the earlier one back first.
- A kill or a disk error can leave a hidden .partial-tree-of- folder beside it, until the next save.

### Breaks that differ by season
A move may warm only the summers, or warm them and cool the winters. With `--seasonal`, such a jump
is found too, and gets a size for each of DJF, MAM, JJA and SON in which enough neighbors support it.
A season without support isn't moved. The seasons go by calendar month in both hemispheres.

    Found 2 breaks at 1 of 5 stations.
    Sized by season: 1.

The log gains a column, and has a line for each size. Here summers before 1908 rise by 2.44:

    station,month,season,size,support,neighbors,steps,known_change
    Brook,1908-01,all,1.00,4,Ashby;Colne;Denby;Eaton,0.99;0.98;1.01;1.00,
    Brook,1916-03,JJA,1.44,4,Ashby;Colne;Denby;Eaton,1.44;1.45;1.44;1.50,1916-03 new screen

A neighbor has a say on a season if it shares six of that season's readings with the station on each
side of the break. A break keeps one size unless its neighbors agree that it differs by season, and
`--min-support` of them have a say on each season in which the station has earlier readings. So one
within about two years of an end of its record has one size, or stays if it cancels over the year.

**The readings can't date a jump among months whose seasons don't move.** One that first shows in
June may have happened at any time since the last August. The log gives the station's latest known
change in those months, or else the first reading that shows the jump, which may be up to nine months
late, or more after a gap. The adjusted readings are the same either way.

These are from `test/seasons.py 1000`, on made-up countries of 1,000 stations over a century. A trend
error is the root mean square over the stations, in degrees a century.

| Country | Measure | Without | With `--seasonal` |
|-|-|-:|-:|
| Every jump has one size | jumps of half a degree or more that are found | 95.7% | 95.7% |
| | breaks in the log that are genuine | 97.1% | 97.0% |
| | breaks that are sized by season | | 0.1% |
| | trend error in winter, and in summer | 0.16, 0.16 | 0.16, 0.16 |
| | time | 2.1 s | 4.4 s |
| Jumps have a yearly cycle of about 0.4 | trend error in winter, and in summer | 1.06, 1.08 | 0.48, 0.45 |
| | time | 2.0 s | 5.6 s |
| Every record is sound | records that are adjusted | 2.2% | 2.2% |
| | time | 0.7 s | 1.0 s |

Much of the error that's left is from cycles too faint for the neighbors to agree on. If every jump
cancels over the year, a run without the option has nothing to measure, and one with it takes a little
over four times as long. If each station has noise of its own that lasts for whole seasons, more sound
records are adjusted, with the option or without: one in seven, in one trial.

### Copied records
Archives often hold one record under several ids. Two stations within `--radius` of each other are
copies if they both have a reading in at least 36 months, and at least nine in ten of those readings
are equal, to the hundredth. A copy of a copy is in the same group.

Members of a group aren't neighbors of one another, and to any other station the group counts as one
neighbor. Each member is still checked, adjusted and logged under its own id. Each group gets a line
on standard error, and the exit code stays 0:

    homogenize: copies that count as one neighbor: Brook, Brook2, Brook3

A copy that's been rounded or shifted, or copied for only part of the months in common, may still
count separately.

### Drifts
A drift at one station stays if it lasts the whole record. One that starts or stops may be removed as
breaks, since a quick chain of real jumps looks the same. Two degrees over ten years are removed as
two breaks of one degree, and over thirty years nearly half is removed.

### Other limits
None of these gives a warning, except the last.
- **Noisier early years can get a sound station adjusted,** and old records often have them. In trials,
  that befell one or two in ten with twice the noise in their first thirty years. With three times the
  noise it was three or four in ten, or seven with `--seasonal`.
- **Many wild readings slow a run.** With 0 in one month of twenty, it takes some 70 times as long, so
  write NA for a missing month. They aren't counted or named, and they're adjusted like any other.
- **A temperatures file that's cut short still replaces good results** with `--replace`, even if it has
  only its header. A listed station that has no readings isn't named.
- A jump can be hidden by three wild readings in a row, by known changes at its neighbors at about that
  time, or by its best neighbors all being replaced then. A higher `--neighbors` helps with the last.
- If most of a closed station's neighbors jump within about twelve readings of one another, that can
  still pass for its own jump. If it jumped too, its jump may stay, or be sized net of theirs.
- Copies that count separately, or that aren't within `--radius` of one another, can outvote a station.
- With `--seasonal`, one stray reading in a season that's otherwise closed can give a summer jump one
  size for the whole year, and two jumps within two years can be joined.
- A file with two columns of one name is refused, even if they aren't used.

## How it works
It follows the pairwise method of Menne and Williams (2009), in a simpler form.

1. Copies are grouped (src/copies.stet), and each station gets its best correlated neighbors
   (neighbors). A wild reading, such as 2.53 for 25.3, or two in a row, is left out of that, though
   it stays in the records (slips).
2. Each pair is subtracted, cleared of its seasons and tested for steps (differences, series, steps).
   Its clearest steps are kept out of its yearly cycle and its noise (cycles).
3. The station common to the most steps at one date is blamed for them, then the next (blame).
   A step across a closure doesn't count against a station if its neighbor is seen to jump then.
4. Each suspected break is measured against every neighbor, between the pair's other steps
   (suspects, homogenize). If enough agree, its size is the median of what they saw (breaks).
5. Each reading moves by the sizes of its station's later breaks (adjust, output).

With `--seasonal`, each pair is also split into its seasons, each with its own noise (seasons), and
tested for steps with four sizes (scores). Each suspected break is measured season by season, and
sized that way if the neighbors agree (sizing). A change in a station's yearly cycle is left out of its
correlations.

## What's proved, and what's tested
The proofs limit which breaks can be applied, and what they do to the readings. They don't say that a
break is real, or that a real one is found: a search that found nothing would meet them all. They
start from the records as the program read them, and end at the rows that it hands over to be saved.
Reading the files into each station's place, readings and changes is only tested, and so are writing
the files and the text of the log.

Proved, for every run that finishes:
- **Options.** The search uses the `--neighbors`, `--radius`, `--min-correlation`, `--min-support` and
  `--seasonal` that you gave. Both files are written from the breaks that it returns.
- **Copies.** Stations that are copies by the rule above are in one group. Members of a group are
  never neighbors, and no size has two supporters from one group. That no other station joins a
  group, and that a group counts once toward `--neighbors`, in blame and in warnings, are only tested.
- **Neighbors.** A neighbor is another station, each of a pair is the other's neighbor, and the pair
  is within the radius and meets the correlation. Working out distances and correlations, finding
  the wild readings and jumps that they leave out, and taking the best for each month are only tested.
- **Support.** Every size has at least `--min-support` distinct supporters, all neighbors of its
  station. Each one's step has the size's direction, and is the final measurement against that
  neighbor. The size lies within the range of those steps. The measuring itself is only tested.
- **Majority.** Every neighbor that can be measured is asked, and a group of copies has one vote. A
  size passes the vote exactly when enough agree, and they outnumber the other voters plus the station.
  That every vote reaches the count, and that a break that passes is kept, are only tested. So are
  which copy votes, and whether a known change stops a neighbor from agreeing.
- **Seasons.** A break has one size, or at most one for each season, and without `--seasonal` it
  always has one. A seasonal size moves only its own season's readings. A break is sized by season
  only if `--min-support` neighbors had a say on each season in which the station has earlier
  readings. Who has a say, whether the seasons differ, and the choice of date are only tested.
- **Spacing.** A station's breaks are in order, with at least twelve readings between any two, and
  between each and the ends of the record.
- **Adjusted rows.** The header and each row that's read come out once, in order, and only the
  temperature can change. A missing one stays missing, and one from its station's last break on stays
  exactly as recorded. An earlier one moves by the sizes of that station's later breaks, for its season
  or for all, and by nothing else. One that moves is rounded to hundredths.
- **Columns.** A column that's read is the only one with its name, whatever the case or padding.
- **Shared steps.** A change that two stations share leaves their difference exactly the same. That the
  whole search then leaves a shared step alone is only tested.
- **Files.** The only changes to any file are one save of `--out`, which is allowed to replace a folder
  only with `--replace`, and a trial of that save, which is abandoned with no file added. Before any
  input is read, the trial was made, and `--out` was found to be missing or, with that flag, to hold no
  names but adjusted.csv and breaks.csv. That those are plain files and aren't inputs, that a link is
  refused, that a folder that can't be saved is refused early, and the second check just before the
  swap are only tested. A file that's put in the folder after that check is lost.

Only tested:
- Finding, dating and blaming breaks, which is statistics and is sometimes wrong. On the made-up
  country in test/benchmark.py, it finds 96% of the breaks of half a degree or more, and 97% of the
  log is genuine. It hasn't been tried on real records, and it finds fewer among few stations.
- A shared step is never removed. It can make stations look more alike, and so change who their
  neighbors are. On drawn networks and steps, the command logs exactly what those neighbors find in
  the records without the step.
- On drawn networks where only some pairs are near and alike, each logged supporter meets the radius
  and the correlation, and its step is in the two stations' readings, by separate plain calculations.
- On drawn networks, a large jump is dated to within two months while one neighbor has readings
  then, and a supporter's step leaves out the pair's other jumps, even those that aren't adjusted.
- On drawn networks, a closed station takes none of its neighbors' jumps, a jump is removed whatever
  the station's schedule, and a clear jump is found beside a larger one in five to ten years. With
  `--seasonal`, large jumps in any seasons don't decide whether a station is checked.
- On drawn networks, one wild reading or two in a row leave the same stations suitable as empty
  cells would, and no slip in one reading hides a clear jump. In a record of five years or less, a
  slip that's too small to tell from weather or noise can still tip a close case.
- With `--seasonal`, on drawn networks, steps that every station shares in any seasons alter no break,
  and a large jump in any seasons moves just those, at its own station. Each seasonal break has its
  neighbors' six readings, and its date, by separate plain calculations. One odd season, or noisy
  winters, seldom make a break.
- On drawn networks, supplying whole records again changes no break, and each copy gets its
  original's. For partial and edited copies, the groups are those of a separate plain calculation.
- On drawn files with shuffled rows and columns, other columns and several adjusted stations, the log
  explains every cell of adjusted.csv.
- For drawn owners, groups, modes and paths, a run either saves its results or is refused before any
  input is read. That's as root on a simulated disk, which enforces only the owner's rights.
- The two files appear together or not at all, even after a kill, a power cut or a second run at the
  same time. Without `--replace`, nothing is overwritten. With it, the folder has the earlier results
  or the new ones, and a run that fails at a mistake or at any one disk error leaves the earlier ones.

Checked as the program runs: that a record's months are in order, that no station is asked about
itself, and any arithmetic or index that isn't proved safe.

10,000 stations over 150 years (15 million rows) take about 50 seconds on four cores, and 1.3 GB of
memory. With `--seasonal`, and yearly cycles to find, they take about 130 seconds in that memory.
