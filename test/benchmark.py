#!/usr/bin/env python3
"""Runs the built program, $PROGRAM, on a made-up country whose true breaks are known.

It checks the rules against the files that the program wrote, and then scores the result.
Usage: benchmark.py [STATIONS [YEARS [SEED]]], in an empty folder.
"""
import csv
import math
import os
import random
import subprocess
import sys
import time
from collections import defaultdict
from decimal import Decimal

arguments = [int(word) for word in sys.argv[1:]]
STATIONS, YEARS, SEED = arguments + [300, 120, 1][len(arguments):]
MONTHS = 12 * YEARS
rng = random.Random(SEED)


def month_text(month):
    return f"{2025 - YEARS + month // 12}-{month % 12 + 1:02}"


def true_climate(month):
    """Every station shares this warming, and this sudden step."""
    return month / 1200 + (0.8 if month >= MONTHS // 2 else 0)


def make_country():
    """Writes the input. Returns each station's breaks, as a map from month to size."""
    side = 0.5 * math.sqrt(STATIONS)  # in degrees, which puts stations about 50 km apart
    waves = [(rng.gauss(0, 0.15), rng.gauss(0, 0.15), rng.uniform(0, math.tau)) for _ in range(8)]
    weather = [[rng.gauss(0, 0.8) for _ in waves] for _ in range(MONTHS)]
    truth = {}
    with open("stations.csv", "w") as stations, open("temperatures.csv", "w") as temperatures:
        stations.write("station,latitude,longitude\n")
        temperatures.write("station,month,temperature\n")
        for number in range(STATIONS):
            name = f"S{number:05}"
            north, east = rng.uniform(0, side), rng.uniform(0, side)
            stations.write(f"{name},{20 + north:.3f},{east:.3f}\n")
            weights = [math.cos(a * north + b * east + phase) for a, b, phase in waves]
            first = rng.choice([0, rng.randrange(MONTHS // 2)])
            end = rng.choice([MONTHS, MONTHS, rng.randrange(MONTHS * 3 // 4, MONTHS)])
            moves = {m: rng.gauss(0, 0.8) for m in range(first + 1, end) if rng.random() < 1 / 240}
            truth[name] = moves
            level, swing, noise = rng.uniform(5, 15), rng.uniform(7, 10), 0
            for month in range(first, end):
                winter = math.cos(math.tau * month / 12)
                level += moves.get(month, 0)
                noise = 0.25 * noise + rng.gauss(0, 0.25 + 0.07 * winter)
                value = level - swing * winter + true_climate(month) + noise
                value += sum(a * b for a, b in zip(weights, weather[month]))
                luck = rng.random()
                if luck < 0.0005:
                    value = -value  # a slip of the pen
                if luck < 0.98:
                    cell = "" if luck > 0.95 else f"{value:.1f}"
                    temperatures.write(f"{name},{month_text(month)},{cell}\n")
    write_changes(truth)
    return truth


def write_changes(truth):
    """A third of the breaks are known, and each station has two known changes that did nothing."""
    with open("changes.csv", "w") as changes:
        changes.write("station,month\n")
        for name, moves in truth.items():
            known = [month for month in moves if rng.random() < 1 / 3]
            for month in known + rng.sample(range(MONTHS), 2):
                changes.write(f"{name},{month_text(month)}\n")


def read_log():
    """Returns the breaks in the same form as the truth, and checks that each has its support."""
    months = {month_text(month): month for month in range(MONTHS)}
    found = defaultdict(dict)
    for row in csv.DictReader(open("out/breaks.csv")):
        size, neighbors = Decimal(row["size"]), row["neighbors"].split(";")
        steps = [Decimal(step) for step in row["steps"].split(";")]
        assert len(set(neighbors) - {row["station"]}) == len(steps) == int(row["support"]) >= 3, row
        assert all(step * size > 0 for step in steps), row
        assert months[row["month"]] not in found[row["station"]], row
        found[row["station"]][months[row["month"]]] = size
    return found


def check_records(found):
    """Checks that the log explains every difference between the input and the output."""
    dated = {name: [(month_text(m), size) for m, size in own.items()] for name, own in found.items()}
    for before, after in zip(open("temperatures.csv"), open("out/adjusted.csv"), strict=True):
        name, month, cell = before.rstrip("\n").split(",")
        correction = sum(size for start, size in dated.get(name, []) if month < start)
        if cell and correction:
            assert after == f"{name},{month},{Decimal(cell) + correction:.2f}\n", (before, after)
        else:
            assert after == before, (before, after)


def share_matched(these, those, min_size):
    """The share of these breaks that have one of those in the same direction within a year."""
    matches = [
        any(abs(other - month) <= 12 and (seen > 0) == (size > 0) for other, seen in those[name].items())
        for name, own in these.items()
        for month, size in own.items()
        if abs(size) >= min_size
    ]
    return sum(matches) / len(matches)


def false_warming(truth, found):
    """How much of each station's change from its first month to its last is artificial."""
    return [sum(truth[name].values()) - float(sum(found.get(name, {}).values())) for name in truth]


def root_mean_square(values):
    return math.sqrt(sum(value * value for value in values) / len(values))


truth = make_country()
started = time.monotonic()
inputs = ["--stations", "stations.csv", "--temperatures", "temperatures.csv"]
subprocess.run([os.environ["PROGRAM"], *inputs, "--changes", "changes.csv", "--out", "out"], check=True)
print(f"{STATIONS} stations and {YEARS} years took {time.monotonic() - started:.1f} s")
found = read_log()
check_records(found)

hits, genuine = share_matched(truth, found, 0.5), share_matched(found, truth, 0)
before, after = false_warming(truth, {}), false_warming(truth, found)
bias = sum(after) / STATIONS
print(f"found {hits:.1%} of the breaks of 0.5 degrees or more; {genuine:.1%} of the log is genuine")
print(f"error per station: {root_mean_square(before):.2f} before, {root_mean_square(after):.2f} after")
print(f"error in the country's warming: {bias:+.3f}")
assert hits >= 0.85 and genuine >= 0.9
assert root_mean_square(after) <= root_mean_square(before) / 3
assert abs(bias) <= 0.1
