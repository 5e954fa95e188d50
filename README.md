# Station Record Homogenizer

Moving a thermometer can look like a change in climate. This command finds such jumps in monthly
temperature records by comparing neighboring stations, decides which station is responsible, and
adjusts that station's past to the level of its present.

## Running it
Build it with `stet release`, which writes out/main. Then:

    out/main --stations example/stations.csv --temperatures example/temperatures.csv \
      --changes example/changes.csv --out result

It prints

    Found 2 breaks at 2 of 6 stations.

and makes the folder result, which must be new. In it, adjusted.csv is a copy of the temperatures
with only the adjusted cells changed, and breaks.csv is the log:

    station,month,size,support,neighbors,steps,known_change
    Brook,1985-06,-0.91,5,Ashby;Colne;Denby;Eaton;Frome,-0.92;-0.90;-0.91;-0.92;-0.91,1985-06 moved to the airfield
    Denby,1994-03,0.60,5,Ashby;Brook;Colne;Eaton;Frome,0.62;0.58;0.61;0.60;0.57,

From June 1985 on, Brook read 0.91 degrees colder, so its earlier readings were lowered by that much.
`steps` is what each supporting neighbor saw. All six of these made-up stations also warm by a degree
in 1988, and that stays.

The inputs are UTF-8 CSV files with a header. Rows and columns may come in any order, and there may
be other columns.

| Option | Columns |
|-|-|
| `--stations` | `station`, and `latitude` and `longitude` in degrees |
| `--temperatures` | `station`, `month` such as 1950-01, and `temperature` in Celsius. For a missing month, leave the cell empty, write NA or leave the row out |
| `--changes`, if you have any | `station`, `month` (the first with the new equipment) and, if you like, `description` |

| Option | Default | Meaning |
|-|-|-|
| `--min-support` | 3 | how many neighbors have to agree on a break, at least 2 |
| `--neighbors` | 20 | how many neighbors to seek for each month of a record |
| `--radius` | 500 | how far away a neighbor may be, in km |
| `--min-correlation` | 0.5 | how closely a neighbor's month-to-month changes have to follow the station's |

The exit code is 1 for a mistake in a file, which is reported with its line, 2 for a wrong option or
a file that can't be read, and 3 if the folder can't be saved.

## How it works
It follows the pairwise method of Menne and Williams (2009), in a simpler form.

1. Each station gets its best correlated neighbors (src/neighbors.stet).
2. Each pair is subtracted, cleared of its seasons and tested for steps (differences, series, steps).
3. The station common to the most steps at one date is blamed for them, then the next (blame).
4. Each suspected break is measured against every neighbor, between the two stations' other breaks
   (suspects, homogenize). If enough agree, its size is the median of what they saw (breaks).
5. Each reading moves by the sizes of its station's later breaks (adjust, output).

## What's proved, and what's tested
Proved, for every input:
- Every break that the search returns has at least `--min-support` distinct supporters, none of which
  is the station itself, and the step given for each has the break's direction. Choosing the
  neighbors and measuring those steps are only tested.
- Given the neighbors' steps, a break is confirmed exactly when enough of them agree, and they
  outnumber the rest together with the station. Its size lies within the range of its supporters' steps.
- The rule that adjusts a cell returns it exactly as recorded if its month is missing or isn't before
  the last break, and otherwise adds just the sizes of the later breaks. Reading the cells, handing
  each its station's breaks, and writing the two files are only tested.
- A change that two stations share, such as a step, leaves their difference exactly the same. That
  the breaks found among the same neighbors are then the same is only tested.

Only tested:
- Finding, dating and blaming breaks, which is statistics and is sometimes wrong. On the made-up
  country in test/benchmark.py, it finds 96% of the breaks of half a degree or more, and 97% of the
  log is genuine. It hasn't been tried on real records, and it finds fewer among few stations.
- The two files appear together or not at all, even after a kill, a power cut or a second run at the
  same time, and nothing is overwritten.

Arithmetic and indexes that aren't proved safe are checked as the program runs. 10,000 stations over
150 years (15 million rows) take about a minute on four cores, and 1.3 GB of memory.
