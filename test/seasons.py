#!/usr/bin/env python3
"""Measures --seasonal, by running the built program, $PROGRAM, with and without it.

The made-up countries have moves with one size, moves with a yearly cycle, and no moves at all.
Usage: seasons.py [STATIONS [YEARS [SEED]]], in an empty folder.
"""
import statistics
import sys

sys.dont_write_bytecode = True
from country import SEASONS, Country, Run, root_mean_square, share_matched, winter

arguments = [int(word) for word in sys.argv[1:]]
STATIONS, YEARS, SEED = arguments + [300, 100, 1][len(arguments):]


def trend_error(run, season):
    """How far a typical station's adjusted trend is out in this season, in degrees a century."""
    country, slopes = run.country, []
    for name, span in country.spans.items():
        moves, cycles = country.truth[name], country.cycles[name]
        months = [month for month in span if SEASONS[month % 12] == season]
        errors = [
            sum(moves[start] + cycles[start] * winter(month) for start in moves if start <= month)
            + float(run.correction(name, month))
            for month in months
        ]
        slopes.append(1200 * statistics.linear_regression(months, errors).slope)
    return root_mean_square(slopes)


def compare(title, **kind):
    print(f"\n{title}")
    country = Country(title.replace(" ", "-"), STATIONS, YEARS, SEED, **kind)
    runs = Run(country), Run(country, "--seasonal")
    for label, run in zip(["without", "with"], runs):
        errors = [trend_error(run, season) for season in ["DJF", "JJA"]]
        print(f"{label}: {run.seconds:.1f} s; trends out by {errors[0]:.2f} in winter, {errors[1]:.2f} in summer")
    return country, *runs


country, plain, seasonal = compare("one size")
hits = [share_matched(country.truth, run.found(), 0.5) for run in [plain, seasonal]]
genuine = [share_matched(run.found(), country.truth, 0) for run in [plain, seasonal]]
by_season = statistics.mean("all" not in sizes for own in seasonal.log.values() for sizes in own.values())
print(f"found {hits[0]:.1%} without and {hits[1]:.1%} with; genuine {genuine[0]:.1%} and {genuine[1]:.1%}")
print(f"sized by season: {by_season:.1%}")
assert hits[1] >= hits[0] - 0.02 and genuine[1] >= genuine[0] - 0.02 and by_season < 0.1
assert seasonal.cpu_seconds <= 4 * plain.cpu_seconds

country, plain, seasonal = compare("yearly cycle", cycle=0.4)
for season in ["DJF", "JJA"]:
    assert trend_error(seasonal, season) <= trend_error(plain, season) * 0.6

country, plain, seasonal = compare("sound", move_chance=0, whole=True)
adjusted = [statistics.mean(bool(own) for own in run.log.values()) for run in [plain, seasonal]]
print(f"adjusted {adjusted[0]:.1%} without and {adjusted[1]:.1%} with")
assert adjusted[1] <= 0.05
