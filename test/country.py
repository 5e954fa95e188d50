"""A made-up country whose true breaks are known, and runs of the built program, $PROGRAM, on it."""
import csv
import math
import os
import random
import subprocess
import time
from collections import defaultdict
from decimal import Decimal

SEASONS = ["DJF", "DJF", "MAM", "MAM", "MAM", "JJA", "JJA", "JJA", "SON", "SON", "SON", "DJF"]


def winter(month):
    return math.cos(math.tau * month / 12)


class Country:
    """Writes the input to a new folder. `truth` has each station's breaks, as a map from month to
    size. Each also has a yearly cycle in `cycles`, of about `cycle` degrees up or down in January.
    """

    def __init__(self, folder, stations, years, seed, move_chance=1 / 240, cycle=0, whole=False):
        self.folder, self.years, self.months = folder, years, 12 * years
        self.truth, self.cycles, self.spans = {}, {}, {}
        os.mkdir(folder)
        rng, cycle_rng = random.Random(seed), random.Random(f"cycles {seed}")
        months = self.months
        side = 0.5 * math.sqrt(stations)  # in degrees, which puts stations about 50 km apart
        waves = [(rng.gauss(0, 0.15), rng.gauss(0, 0.15), rng.uniform(0, math.tau)) for _ in range(8)]
        weather = [[rng.gauss(0, 0.8) for _ in waves] for _ in range(months)]
        with self.open("stations.csv", "w") as places, self.open("temperatures.csv", "w") as readings:
            places.write("station,latitude,longitude\n")
            readings.write("station,month,temperature\n")
            for number in range(stations):
                name = f"S{number:05}"
                north, east = rng.uniform(0, side), rng.uniform(0, side)
                places.write(f"{name},{20 + north:.3f},{east:.3f}\n")
                weights = [math.cos(a * north + b * east + phase) for a, b, phase in waves]
                first = rng.choice([0, rng.randrange(months // 2)])
                end = rng.choice([months, months, rng.randrange(months * 3 // 4, months)])
                if whole:
                    first, end = 0, months
                moves = {m: rng.gauss(0, 0.8) for m in range(first + 1, end) if rng.random() < move_chance}
                cycles = {month: cycle_rng.gauss(0, cycle) for month in moves}
                self.truth[name], self.cycles[name], self.spans[name] = moves, cycles, range(first, end)
                level, swing, noise = rng.uniform(5, 15), rng.uniform(7, 10), 0
                for month in range(first, end):
                    level += moves.get(month, 0)
                    swing -= cycles.get(month, 0)
                    noise = 0.25 * noise + rng.gauss(0, 0.25 + 0.07 * winter(month))
                    value = level - swing * winter(month) + self.true_climate(month) + noise
                    value += sum(a * b for a, b in zip(weights, weather[month]))
                    luck = rng.random()
                    if luck < 0.0005:
                        value = -value  # a slip of the pen
                    if luck < 0.98:
                        cell = "" if luck > 0.95 else f"{value:.1f}"
                        readings.write(f"{name},{self.month_text(month)},{cell}\n")
        self.write_changes(rng)

    def open(self, name, mode="r"):
        return open(f"{self.folder}/{name}", mode)

    def month_text(self, month):
        return f"{2025 - self.years + month // 12}-{month % 12 + 1:02}"

    def true_climate(self, month):
        """Every station shares this warming, and this sudden step."""
        return month / 1200 + (0.8 if month >= self.months // 2 else 0)

    def write_changes(self, rng):
        """A third of the breaks are known, and each station has two known changes that did nothing."""
        with self.open("changes.csv", "w") as changes:
            changes.write("station,month\n")
            for name, moves in self.truth.items():
                known = [month for month in moves if rng.random() < 1 / 3]
                for month in known + rng.sample(range(self.months), 2):
                    changes.write(f"{name},{self.month_text(month)}\n")


class Run:
    """Runs the program, and checks the rules against the files that it wrote. `log` has each
    station's breaks, as a map from month to a map from season to size.
    """

    def __init__(self, country, *options):
        self.country, self.out = country, "out" + "".join(options)
        inputs = [f"--{name}={name}.csv" for name in ["stations", "temperatures", "changes"]]
        command = [os.path.abspath(os.environ["PROGRAM"]), *inputs, "--out", self.out, *options]
        started, used = time.monotonic(), os.times().children_user
        subprocess.run(command, cwd=country.folder, check=True)
        self.seconds = time.monotonic() - started
        self.cpu_seconds = os.times().children_user - used
        self.log = self.read_log()
        self.check_records()

    def read_log(self):
        """Checks that each line has its support, and that no reading gets two sizes from a break."""
        months = {self.country.month_text(month): month for month in range(self.country.months)}
        log = {name: defaultdict(dict) for name in self.country.truth}
        for row in csv.DictReader(self.country.open(f"{self.out}/breaks.csv")):
            size, neighbors = Decimal(row["size"]), row["neighbors"].split(";")
            steps = [Decimal(step) for step in row["steps"].split(";")]
            assert len(set(neighbors) - {row["station"]}) == len(steps) == int(row["support"]) >= 3, row
            assert all(step * size > 0 for step in steps), row
            sizes, season = log[row["station"]][months[row["month"]]], row.get("season", "all")
            assert season not in sizes and (not sizes or "all" not in [season, *sizes]), row
            sizes[season] = size
        return log

    def correction(self, name, month):
        later = [sizes for start, sizes in self.log[name].items() if month < start]
        return sum(sizes.get("all", 0) + sizes.get(SEASONS[month % 12], 0) for sizes in later)

    def check_records(self):
        """Checks that the log explains every difference between the input and the output."""
        country = self.country
        months = {country.month_text(month): month for month in range(country.months)}
        files = country.open("temperatures.csv"), country.open(f"{self.out}/adjusted.csv")
        headers = [next(file) for file in files]
        assert headers[0] == headers[1]
        for before, after in zip(*files, strict=True):
            name, month, cell = before.rstrip("\n").split(",")
            correction = self.correction(name, months[month])
            if cell and correction:
                assert after == f"{name},{month},{Decimal(cell) + correction:.2f}\n", (before, after)
            else:
                assert after == before, (before, after)

    def found(self):
        """The breaks in the same form as the truth, each with its mean size over the year."""
        return {
            name: {month: float(sizes.get("all") or sum(sizes.values()) / 4) for month, sizes in own.items()}
            for name, own in self.log.items()
        }


def share_matched(these, those, min_size):
    """The share of these breaks that have one of those in the same direction within a year."""
    matches = [
        any(abs(other - month) <= 12 and (seen > 0) == (size > 0) for other, seen in those[name].items())
        for name, own in these.items()
        for month, size in own.items()
        if abs(size) >= min_size
    ]
    return sum(matches) / len(matches)


def root_mean_square(values):
    return math.sqrt(sum(value * value for value in values) / len(values))
