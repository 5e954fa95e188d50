# Reviews

## 2027-01-07, of commit 979d9fc
Three bugs. None loses data, but two give wrong temperatures with no warning.

The inputs for bugs 1 and 3 come from this Python function. They have no noise, so the right answers
are exact. Run them with `--stations s.csv --temperatures t.csv --out o`. `--seasonal` doesn't help.

    def write(ids, years, jumps, closed=()):
        with open("s.csv", "w") as s, open("t.csv", "w") as t:
            s.write("station,latitude,longitude\n")
            t.write("station,month,temperature\n")
            for i, id in enumerate(ids):
                s.write(f"{id},45.{i},1\n")
                for m in range(12 * years):
                    month = f"{1900 + m // 12}-{m % 12 + 1:02}"
                    if id == "A" and int(month[:4]) in closed: continue
                    moved = sum(size for at, start, size in jumps if at == id and month >= start)
                    t.write(f"{id},{month},{10 + i + 7 * m * m % 41 / 10 + moved:.1f}\n")

### Bug 1. A sound station is blamed for jumps that its neighbors made while it was closed
**Input.** A is closed from 1915 to 1924, and never jumps. The others jump three years apart.

    write("ABCD", 40, [("B", "1917-01", 1), ("C", "1920-01", 1), ("D", "1923-01", 1)], range(1915, 1925))

**Right answer.** A isn't adjusted (NOTES.md, rule 6). B, C and D are, or else nothing is. NOTES.md
lets a few stations be adjusted when the rest step together, since differences can't tell that from
the few stepping. Here they can: B, C and D show each other's jumps, each in its own year.

**What it did.** It exits with 0 and no warning, and lowers all 180 of A's earlier readings by a
degree. The three real jumps stay. The whole log is:

    A,1925-01,-1.00,3,B;C;D,-1.00;-1.00;-1.00,

Without the closure, it finds just the three real jumps. I also drew networks with 0.2 degrees of
noise, in which every neighbor jumps by a degree at a random time in the closure. With a closure of
five years, the sound station was adjusted in 50 of 50 networks of four stations, 10 of 50 of five,
1 of 50 of six or of eight, and none of twenty.

### Bug 2. `--replace` fails on a folder that's shared with a group
**Input.** Results that other programs read through a group, which isn't the user's main one:

    tmp/main --stations example/stations.csv --temperatures example/temperatures.csv --out o
    chgrp readers o && chmod 750 o
    tmp/main --stations example/stations.csv --temperatures example/temperatures.csv --out o --replace

**Right answer.** The new results take the old ones' place (TICKET.md, point 2). The user owns the
folder and can write beside it, which is all that README.md asks, and README.md says only that the
group isn't kept. If such a folder has to be refused, that should come before the search, with a
message and a line in README.md that say why.

**What it did.** It runs the whole search, and then exits with 3 and
`homogenize: can't save o: o: access is denied`, even for root. The earlier results stay, so every
monthly rerun fails in the same way. Modes 770, 775 and 2775 fail too. 755 and 777 work, and so does a
folder that got its group from a setgid parent.

### Bug 3. In a short record, a clear jump is missed beside a larger one, and spoils its size
**Input.** Ten years, with two jumps two years apart.

    write("ABCDE", 10, [("A", "1903-01", 2), ("A", "1905-01", -0.5)])

**Right answer.** Two breaks, of 2.00 and -0.50. It finds either one exactly when it's alone, and both
in a record of twenty years. NOTES.md joins only jumps that are less than twelve readings apart, and
says that a size isn't measured past another clear step in the pair, even one that isn't adjusted.

**What it did.** It exits with 0 and no warning. 1900 to 1902 end up 0.14 too warm, and 1903 and 1904
stay 0.5 too warm. The whole log is a size that no pair ever stepped by:

    A,1903-01,1.64,4,B;C;D;E,1.64;1.64;1.64;1.64,

Jumps of 4 and -1 give one break of 3.29. Jumps of 3 and -0.5 give one break at every date that I tried
in fifteen years, and at a quarter of them in twenty. Equal jumps can go missing too. With eight
stations, ten years and 0.1 degrees of noise, three jumps of 1.5 that were two years apart gave a single
break in 20 of 200 networks. In those that I read it was about 3.1, which leaves the oldest readings
1.4 too cold.

### For the owner to decide
These gaps look deliberate or are already named, but each could hurt. I saw each one.
- **A temperatures file that's cut short replaces good results.** With only its header, a run with
  `--replace` exits with 0, prints no warning, and leaves two files with no rows. A listed station
  that has no readings is never named. Should it be, and should a file with none be refused?
- **Three wild readings in a row can hide a jump, with no warning.** Take
  `write("ABCDE", 10, [("A", "1905-01", 1.5)])` and set A's 1902-01 to 1902-03 to 0. It finds no break.
  With noise, that happened in 15 of 20 records of twenty years, and 1 of 20 of forty.
- **Copies can still outvote a sound station.** One record with a jump, supplied also in whole degrees
  and also shifted by 0.3, gets its only other neighbor adjusted by the whole jump. So do three exact
  copies that are each within `--radius` of the station, but not of one another.
- **Known changes at neighbors can hide a jump.** Among six stations, a jump of two degrees stays if two
  neighbors have known changes within five readings of it, though neither moved. Across a gap in
  their records, those changes can be ten years earlier.
- **A rerun can change who may read or write the results.** Files of mode 600 come back as 644, and a
  folder of mode 775 or 555 as 755. A folder of mode 755 loses its group.
- **A mistyped parent in `--out` is noticed only after the search,** which can take minutes.

### What I tried
All of this went as SPEC.md, README.md and NOTES.md say, apart from what's above.
- **`--replace`:** links with and without slashes, `.` and `..`, the working folder, a FIFO, hidden,
  long and non-UTF-8 names, a limit on file size, and full or closed output. In 300 pairs of runs at
  once, half with a kill, the folder always held one run's two files.
- **Files:** byte-order marks, line endings, quotes, padding, odd ids, the same content twice, files cut
  short, odd numbers, the years 0 and 9999, and the edges of each option.
- **Crashes:** 12,000 drawn networks with gaps, stuck and wild readings, copies and known changes, with
  and without `--seasonal`. None panicked or hung.
- **Known answers:** some 30,000 networks with a jump beside a slip, a gap, a drift, another jump or
  a neighbor's jump, or with a brief excursion. Also shared steps, and stations across the date line.
- **Size:** 10,000 stations over 150 years took 93 seconds and 1.1 GB.

I didn't try a power cut, NFS or SMB, or a user other than root.
