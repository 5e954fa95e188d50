#!/usr/bin/env python3
"""Runs the built program, $PROGRAM, on a made-up country whose true breaks are known.

It checks the rules against the files that the program wrote, and then scores the result.
Usage: benchmark.py [STATIONS [YEARS [SEED]]], in an empty folder.
"""
import sys

sys.dont_write_bytecode = True
from country import Country, Run, root_mean_square, share_matched

arguments = [int(word) for word in sys.argv[1:]]
STATIONS, YEARS, SEED = arguments + [300, 120, 1][len(arguments):]


def false_warming(truth, found):
    """How much of each station's change from its first month to its last is artificial."""
    return [sum(truth[name].values()) - float(sum(found.get(name, {}).values())) for name in truth]


country = Country("country", STATIONS, YEARS, SEED)
run = Run(country)
print(f"{STATIONS} stations and {YEARS} years took {run.seconds:.1f} s")
truth, found = country.truth, run.found()

hits, genuine = share_matched(truth, found, 0.5), share_matched(found, truth, 0)
before, after = false_warming(truth, {}), false_warming(truth, found)
bias = sum(after) / STATIONS
print(f"found {hits:.1%} of the breaks of 0.5 degrees or more; {genuine:.1%} of the log is genuine")
print(f"error per station: {root_mean_square(before):.2f} before, {root_mean_square(after):.2f} after")
print(f"error in the country's warming: {bias:+.3f}")
assert hits >= 0.85 and genuine >= 0.9
assert root_mean_square(after) <= root_mean_square(before) / 3
assert abs(bias) <= 0.1
