# Reviews

## 2027-01-07, of commit 979d9fc
Three bugs. None loses data, but two give wrong temperatures with no warning.

The inputs for bugs 1 and 3 come from this Python function. They have no noise, so the right answers
are exact. Run them with `--stations s.csv --temperatures t.csv --out o`. `--seasonal` doesn't help.

    def write(ids, years, jumps, closed=()):
        with open("s.csv", "w") as s, open("t.csv", "w") as t:
            s.write("station,latitude,longitude\n")
            t.write("station,month,temperature\n")
            for i, id in enumerate(ids):
                s.write(f"{id},45.{i},1\n")
                for m in range(12 * years):
                    month = f"{1900 + m // 12}-{m % 12 + 1:02}"
                    if id == "A" and int(month[:4]) in closed: continue
                    moved = sum(size for at, start, size in jumps if at == id and month >= start)
                    t.write(f"{id},{month},{10 + i + 7 * m * m % 41 / 10 + moved:.1f}\n")

### Bug 1. A sound station is blamed for jumps that its neighbors made while it was closed
**Input.** A is closed from 1915 to 1924, and never jumps. The others jump three years apart.

    write("ABCD", 40, [("B", "1917-01", 1), ("C", "1920-01", 1), ("D", "1923-01", 1)], range(1915, 1925))

**Right answer.** A isn't adjusted (NOTES.md, rule 6). B, C and D are, or else nothing is. NOTES.md
lets a few stations be adjusted when the rest step together, since differences can't tell that from
the few stepping. Here they can: B, C and D show each other's jumps, each in its own year.

**What it did.** It exits with 0 and no warning, and lowers all 180 of A's earlier readings by a
degree. The three real jumps stay. The whole log is:

    A,1925-01,-1.00,3,B;C;D,-1.00;-1.00;-1.00,

Without the closure, it finds just the three real jumps. I also drew networks with 0.2 degrees of
noise, in which every neighbor jumps by a degree at a random time in the closure. With a closure of
five years, the sound station was adjusted in 50 of 50 networks of four stations, 10 of 50 of five,
1 of 50 of six or of eight, and none of twenty.

### Bug 2. `--replace` fails on a folder that's shared with a group
**Input.** Results that other programs read through a group, which isn't the user's main one:

    tmp/main --stations example/stations.csv --temperatures example/temperatures.csv --out o
    chgrp readers o && chmod 750 o
    tmp/main --stations example/stations.csv --temperatures example/temperatures.csv --out o --replace

**Right answer.** The new results take the old ones' place (TICKET.md, point 2). The user owns the
folder and can write beside it, which is all that README.md asks, and README.md says only that the
group isn't kept. If such a folder has to be refused, that should come before the search, with a
message and a line in README.md that say why.

**What it did.** It runs the whole search, and then exits with 3 and
`homogenize: can't save o: o: access is denied`, even for root. The earlier results stay, so every
monthly rerun fails in the same way. Modes 770, 775 and 2775 fail too. 755 and 777 work, and so does a
folder that got its group from a setgid parent.

### Bug 3. In a short record, a clear jump is missed beside a larger one, and spoils its size
**Input.** Ten years, with two jumps two years apart.

    write("ABCDE", 10, [("A", "1903-01", 2), ("A", "1905-01", -0.5)])

**Right answer.** Two breaks, of 2.00 and -0.50. It finds either one exactly when it's alone, and both
in a record of twenty years. NOTES.md joins only jumps that are less than twelve readings apart, and
says that a size isn't measured past another clear step in the pair, even one that isn't adjusted.

**What it did.** It exits with 0 and no warning. 1900 to 1902 end up 0.14 too warm, and 1903 and 1904
stay 0.5 too warm. The whole log is a size that no pair ever stepped by:

    A,1903-01,1.64,4,B;C;D;E,1.64;1.64;1.64;1.64,

Jumps of 4 and -1 give one break of 3.29. Jumps of 3 and -0.5 give one break at every date that I tried
in fifteen years, and at a quarter of them in twenty. Equal jumps can go missing too. With eight
stations, ten years and 0.1 degrees of noise, three jumps of 1.5 that were two years apart gave a single
break in 20 of 200 networks. In those that I read it was about 3.1, which leaves the oldest readings
1.4 too cold.

### For the owner to decide
These gaps look deliberate or are already named, but each could hurt. I saw each one.
- **A temperatures file that's cut short replaces good results.** With only its header, a run with
  `--replace` exits with 0, prints no warning, and leaves two files with no rows. A listed station
  that has no readings is never named. Should it be, and should a file with none be refused?
- **Three wild readings in a row can hide a jump, with no warning.** Take
  `write("ABCDE", 10, [("A", "1905-01", 1.5)])` and set A's 1902-01 to 1902-03 to 0. It finds no break.
  With noise, that happened in 15 of 20 records of twenty years, and 1 of 20 of forty.
- **Copies can still outvote a sound station.** One record with a jump, supplied also in whole degrees
  and also shifted by 0.3, gets its only other neighbor adjusted by the whole jump. So do three exact
  copies that are each within `--radius` of the station, but not of one another.
- **Known changes at neighbors can hide a jump.** Among six stations, a jump of two degrees stays if two
  neighbors have known changes within five readings of it, though neither moved. Across a gap in
  their records, those changes can be ten years earlier.
- **A rerun can change who may read or write the results.** Files of mode 600 come back as 644, and a
  folder of mode 775 or 555 as 755. A folder of mode 755 loses its group.
- **A mistyped parent in `--out` is noticed only after the search,** which can take minutes.

### What I tried
All of this went as SPEC.md, README.md and NOTES.md say, apart from what's above.
- **`--replace`:** links with and without slashes, `.` and `..`, the working folder, a FIFO, hidden,
  long and non-UTF-8 names, a limit on file size, and full or closed output. In 300 pairs of runs at
  once, half with a kill, the folder always held one run's two files.
- **Files:** byte-order marks, line endings, quotes, padding, odd ids, the same content twice, files cut
  short, odd numbers, the years 0 and 9999, and the edges of each option.
- **Crashes:** 12,000 drawn networks with gaps, stuck and wild readings, copies and known changes, with
  and without `--seasonal`. None panicked or hung.
- **Known answers:** some 30,000 networks with a jump beside a slip, a gap, a drift, another jump or
  a neighbor's jump, or with a brief excursion. Also shared steps, and stations across the date line.
- **Size:** 10,000 stations over 150 years took 93 seconds and 1.1 GB.

I didn't try a power cut, NFS or SMB, or a user other than root.

## 2027-01-07, of commit 2a09032
A second review of the same code, which looked where the first didn't. Two more bugs: one gives wrong
temperatures with no warning, and one takes minutes in place of seconds. Bugs 1 to 3 are still open.

Run each input with `--stations s.csv --temperatures t.csv --out o`. This function writes five stations
from 1900 to 1939, with no noise. Only A moves, or lacks any month.

    def write_a(moved, is_open=lambda month: True):
        with open("s.csv", "w") as s, open("t.csv", "w") as t:
            s.write("station,latitude,longitude\n")
            t.write("station,month,temperature\n")
            for i, id in enumerate("ABCDE"):
                s.write(f"{id},45.{i},1\n")
                for m in range(480):
                    month = f"{1900 + m // 12}-{m % 12 + 1:02}"
                    if id == "A" and not is_open(month): continue
                    value = 10 + i + 7 * m * m % 41 / 10 + (moved(month) if id == "A" else 0)
                    t.write(f"{id},{month},{value:.1f}\n")

### Bug 4. A jump is missed, or gets the wrong size and date, when a summer station opens all year
**Input.** A is read from May to September, as a mountain hut might be. In October 1935 it's moved, reads
two degrees warmer, and is read in every month from then on. No change is known.

    write_a(lambda m: 2 * (m >= "1935-10"), lambda m: m >= "1935-10" or "05" <= m[5:] <= "09")

**Right answer.** One break of 2.00 in 1935-10. Every summer before then is exactly two degrees below
every summer after, against each neighbor, and the first winter is just like the later ones. It does
find 2.00 if A is always open all year, or always in summer only, or if the change is known.

**What it did.** It exits with 0 and no warning. All 180 earlier readings end up 0.48 too cold, and the
seven from 1935-10 to 1936-04, which were right, are raised by 1.52. The whole log is a size that no pair
ever stepped by, and with `--seasonal` it's 1.49 in 1936-06:

    A,1936-05,1.52,4,B;C;D;E,1.52;1.52;1.52;1.52,

With a shorter summer it finds no break at all, with or without `--seasonal`, and the two degrees stay:

    write_a(lambda m: 2 * (m >= "1935-06"), lambda m: m >= "1935-06" or "06" <= m[5:] <= "08")

It also happens in reverse, when a station stops being read in winter. I drew 120 networks of each kind,
with 0.2 degrees of noise and the move in any month of 1935. For May to September, the size was out by
more than 0.3 in 50. For June to August, the jump was missed in 68, and the size was that far out in 24
more. Neither ever happened when the station stayed a summer one.

### Bug 5. Scattered wild readings make a run 75 times slower
**Input.** 1,000 stations over 150 years, in which one month in twenty is 0, as when an export writes 0
for an empty cell. Call `fill("0")`, and `fill("NA")` to compare.

    import math, random
    def fill(cell):
        rng = random.Random(1)
        weather = [10 - 8 * math.cos(math.tau * m / 12) + rng.gauss(0, 1.5) for m in range(1800)]
        with open("s.csv", "w") as s, open("t.csv", "w") as t:
            s.write("station,latitude,longitude\n")
            t.write("station,month,temperature\n")
            for i in range(1000):
                s.write(f"S{i},{20 + i / 20},1\n")
                for m in range(1800):
                    value = f"{weather[m] + rng.gauss(0, 0.3) + (m >= 300 + 37 * i % 1200):.1f}"
                    if rng.random() < 0.05: value = cell
                    t.write(f"S{i},{1875 + m // 12}-{m % 12 + 1:02},{value}\n")

**Right answer.** A result in seconds. README.md allows wild readings, and gives 80 seconds for ten times
as many stations. With NA in the same cells, this takes 2.9 seconds.

**What it did.** It took 217 seconds on four cores, with nothing printed meanwhile, to find about as many
breaks: 1,066, against 1,067. Fewer zeros cost a lot too. On 300 stations, which take 0.8 seconds with
none, one month in 500 took 2.7 seconds, one in 100 took 12, and one in 20 took 61.

### For the owner to decide
These follow from a stated rule, or an owner could fairly accept them, but each could hurt. I saw each
one, and only the last prints a message.
- **A sound station is often adjusted if its early years are noisier,** as old records tend to be. I
  drew 100 networks over a century, with 0.2 degrees of noise. With 0.4 in one station's first thirty
  years, it was adjusted in 17. With 0.6 it was in 42, or in 74 with `--seasonal`, with sizes of up to
  1.6. With even noise it never was. README.md's 2% of sound records doesn't cover this.
- **With `--seasonal`, one stray reading can spread a summer jump over the year.** Let A close from
  December to February, and its summers rise by 2 from 1920. It gets JJA 2.00. Add one reading for
  1903-12, and it gets 0.67 for all seasons, so sound springs and autumns move. Likewise, a summer jump
  two years from the end of a whole record moves every earlier winter by 0.62.
- **With `--seasonal`, two jumps within two years can be joined, or share out a size wrongly.** Let A's
  summers rise by 2 and its winters fall by 2 from 1920-02, and all seasons rise by 1 from 1921-08.
  That's logged as one break in 1920-02, which leaves 18 readings a degree too cold. With 0.2 degrees of
  noise I saw no such join at 18 months, and 2 in 120 at 15.
- **A jump can stay if the best neighbors are all replaced at that time,** as in a renumbered network.
  With 20 that end at a jump of two degrees and 20 that start there, it stayed in 10 of 10 networks,
  though 25 other suitable stations ran right through. With `--neighbors 25` it was found in all 10.
- **Nothing is said of wild readings, and adjusting disguises them.** In bug 5, some 45,000 zeros come
  out as other numbers, so a later search for zeros won't find them. Should they be counted or named?
- **Two unused columns with one name, such as `flag`, get a file refused.** The message doesn't say which.

### What I tried
All of this went as SPEC.md, README.md and NOTES.md say, apart from what's above.
- **Known answers:** some 30,000 drawn networks, with and without `--seasonal`. They had stations open
  for part of the year, sparse and staggered records, drifts beside jumps, a year that's copied, shifted
  or zero, and known changes that are misdated, frequent or outside the record. In 8,000 with no noise
  and up to four jumps, no sound station was adjusted.
- **One thing changed:** reversing the ids, negating the readings or adding a century gave the same
  breaks. Adding a constant to each station moved a few adjustments, by at most 0.03.
- **Its own output:** a second run finds under one break for each 200 in the first. It can be piped back
  in, and is refused as a redirected input from the folder that's to be replaced.
- **Files:** unnamed columns, a pipe that stalls for over a minute, `--out` through a link and `..` or
  through a missing folder, and an empty folder that appears during a run without `--replace`.
- **Size:** 3,000 stations all within the radius (37 seconds), a few that every station chooses,
  `--neighbors 300`, groups of fifty copies, and records of 360 years.

I didn't try real records, a power cut, NFS or SMB, or a user other than root.
