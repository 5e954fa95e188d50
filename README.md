# Station Record Homogenizer

Moving a thermometer can look like a change in climate. This command finds such jumps in monthly
temperature records by comparing neighboring stations, decides which station is responsible, and
adjusts that station's past to the level of its present.

## Running it
Build it with `stet release`, which writes out/main. Then:

    out/main --stations example/stations.csv --temperatures example/temperatures.csv \
      --changes example/changes.csv --out result

It prints

    Found 2 breaks at 2 of 6 stations.

and makes the folder result, which must be new. In it, adjusted.csv is a copy of the temperatures
with only the adjusted cells changed, and breaks.csv is the log:

    station,month,size,support,neighbors,steps,known_change
    Brook,1985-06,-0.91,5,Ashby;Colne;Denby;Eaton;Frome,-0.92;-0.90;-0.91;-0.92;-0.91,1985-06 moved to the airfield
    Denby,1994-03,0.60,5,Ashby;Brook;Colne;Eaton;Frome,0.62;0.58;0.61;0.60;0.57,

From June 1985 on, Brook read 0.91 degrees colder, so its earlier readings were lowered by that much.
`steps` is what each supporting neighbor saw. All six of these made-up stations also warm by a degree
in 1988, and that stays.

The inputs are UTF-8 CSV files with a header. Rows and columns may come in any order, and there may
be other columns.

| Option | Columns |
|-|-|
| `--stations` | `station`, and `latitude` and `longitude` in degrees |
| `--temperatures` | `station`, `month` such as 1950-01, and `temperature` in Celsius. For a missing month, leave the cell empty, write NA or leave the row out |
| `--changes`, if you have any | `station`, `month` (the first with the new equipment) and, if you like, `description` |

| Option | Default | Meaning |
|-|-|-|
| `--min-support` | 3 | how many neighbors have to agree on a break, at least 2 |
| `--neighbors` | 20 | how many neighbors to seek for each month of a record |
| `--radius` | 500 | how far away a neighbor may be, in km |
| `--min-correlation` | 0.5 | how closely a neighbor's month-to-month changes have to follow the station's |

The exit code is 1 for a mistake in a file, which is reported with its line, 2 for a wrong option or
a file that can't be read, and 3 if the folder can't be saved.

### Copied records
Archives often hold one record under several ids. Two stations within `--radius` of each other are
copies if they both have a reading in at least 36 months, and at least nine in ten of those readings
are equal, to the hundredth. A copy of a copy is in the same group.

Members of a group aren't neighbors of one another, and to any other station the group counts as one
neighbor. Each member is still checked, adjusted and logged under its own id. Each group gets a line
on standard error, and the exit code stays 0:

    homogenize: copies that count as one neighbor: Brook, Brook2, Brook3

A copy that's been rounded or shifted, or copied for only part of the months in common, may still
count separately.

### Drifts
A drift at one station stays if it lasts the whole record. One that starts or stops may be removed as
breaks, since a quick chain of real jumps looks the same. Two degrees over ten years are removed as
two breaks of one degree, and over thirty years nearly half is removed.

## How it works
It follows the pairwise method of Menne and Williams (2009), in a simpler form.

1. Copies are grouped (src/copies.stet), and each station gets its best correlated neighbors
   (neighbors). A wild reading, such as 2.53 for 25.3, or two in a row, is left out of that, though
   it stays in the records (slips).
2. Each pair is subtracted, cleared of its seasons and tested for steps (differences, series, steps).
3. The station common to the most steps at one date is blamed for them, then the next (blame).
4. Each suspected break is measured against every neighbor, between the pair's other steps
   (suspects, homogenize). If enough agree, its size is the median of what they saw (breaks).
5. Each reading moves by the sizes of its station's later breaks (adjust, output).

## What's proved, and what's tested
Proved, for every run that finishes:
- **Options.** Copies are found and neighbors are chosen with the `--neighbors`, `--radius` and
  `--min-correlation` that were given. The search gets those groups and neighbors, and
  `--min-support`, and both files are written from the breaks that it returns.
- **Copies.** Stations that are copies by the rule above are in one group. Members of a group are
  never neighbors, and no break has two supporters from one group. That no other station joins a
  group, and that a group counts once toward `--neighbors`, in blame and in warnings, are only tested.
- **Neighbors.** A neighbor is another station, each of a pair is the other's neighbor, and the pair
  is within the radius and meets the correlation. Working out distances and correlations, finding
  wild readings and taking the best for each month are only tested.
- **Support.** Every break has at least `--min-support` distinct supporters, all neighbors of its
  station. The step given for each has the break's direction, and is what was measured against that
  neighbor after the last dismissal of a suspected break. The measuring itself is only tested.
- **Majority.** Every neighbor that can be measured is asked, even one that's excused by a known
  change, and just one step is kept for each group among them. Given those steps, a break is
  confirmed exactly when enough of them agree, and they outnumber the rest together with the station.
  Its size lies within the range of its supporters' steps. Handing the whole count to that rule, and
  deciding who is excused and which copy speaks, are only tested.
- **Spacing.** A station's breaks are in order, with at least twelve readings between any two, and
  between each and the ends of the record.
- **Adjusted rows.** The header, and then each row that's read, goes to the CSV writer once, in order,
  with every other column unchanged. A temperature stays exactly as recorded if it's missing or isn't
  before the last break of the station that its row names. Otherwise it's rounded to hundredths, and
  just the sizes of that station's later breaks are added. Parsing CSV, months and numbers, getting
  the writer's text into the file, and the text of the log are only tested.
- **Columns.** A column that's read is the only one with its name, whatever the case or padding.
- **Shared steps.** A change that two stations share leaves their difference exactly the same. The
  proof stops at one pair.
- **Files.** The only change to any file is one save of the output folder, which is never told to
  replace anything.

Only tested:
- Finding, dating and blaming breaks, which is statistics and is sometimes wrong. On the made-up
  country in test/benchmark.py, it finds 96% of the breaks of half a degree or more, and 97% of the
  log is genuine. It hasn't been tried on real records, and it finds fewer among few stations.
- A shared step is never removed. It can make stations look more alike, and so change who their
  neighbors are. On drawn networks and steps, the command logs exactly what those neighbors find in
  the records without the step.
- On drawn networks where only some pairs are near and alike, each logged supporter meets the radius
  and the correlation, and its step is in the two stations' readings, by separate plain calculations.
- On drawn networks, a large jump is dated to within two months while one neighbor has readings
  then, and a supporter's step leaves out the pair's other jumps, even those that aren't adjusted.
- On drawn networks, one wild reading or two in a row leave the same stations suitable as empty
  cells would, and no slip in one reading hides a clear jump. In a record of five years or less, a
  slip that's too small to tell from weather or noise can still tip a close case.
- On drawn networks, supplying whole records again changes no break, and each copy gets its
  original's. For partial and edited copies, the groups are those of a separate plain calculation.
- On drawn files with shuffled rows and columns, other columns and several adjusted stations, the log
  explains every cell of adjusted.csv.
- The two files appear together or not at all, even after a kill, a power cut or a second run at the
  same time, and nothing is overwritten.

Checked as the program runs: that a record's months are in order, that no station is asked about
itself, and any arithmetic or index that isn't proved safe.

10,000 stations over 150 years (15 million rows) take about 80 seconds on four cores, and 1.3 GB of
memory.
