#!/usr/bin/env python3
"""Checks "No smaller set of them covers those towns" on tables of full size, by an exact solver."""
import functools
import itertools
import math
import re

from helpers import UNOBSERVED, parse_clause, run
from loads import table


def reported_price(report):
    clauses = re.findall(r"(?m)^\d+\. The program worked (.*)", report)
    return len(clauses), sum(len(parse_clause(clause)) for clause in clauses)


def successes_in(text):
    towns = [[cell == "yes" for cell in line.split(",")[1:]] for line in text.splitlines()[1:]]
    failures = {tuple(town[:-1]) for town in towns if not town[-1]}
    return sorted({tuple(town[:-1]) for town in towns} - failures)


def options_from(patterns, successes):
    """Returns (covered, length) for each pattern, with a bit for each success that it covers."""
    having = functools.cache(
        lambda at, answer: sum(1 << i for i, row in enumerate(successes) if row[at] == answer)
    )
    options = []
    for pattern in patterns:
        covered = (1 << len(successes)) - 1
        for number, answer in pattern.items():
            covered &= having(number - 1, answer)  # The first is named "condition 1".
        options.append((covered, len(pattern)))

    return options


def useful(options, uncovered):
    """Leaves out each option if another gains all that it does, and is no longer."""
    kept = []
    gains = {(covered & uncovered, length) for covered, length in options}
    for gain, length in sorted(gains, key=lambda option: (option[1], -option[0])):
        if not any(gain & ~other == 0 for other, _ in kept):
            kept.append((gain, length))

    return kept


def least_price(options, success_count):
    """Tries every way to cover the successes with no patterns, then with one, and so on."""
    everything = (1 << success_count) - 1
    options = useful(options, everything)
    ways = {1 << i: [way for way in options if way[0] >> i & 1] for i in range(success_count)}
    order = sorted(ways, key=lambda success: len(ways[success]))
    neighbors = {
        success: functools.reduce(int.__or__, (covered for covered, _ in ways[success]))
        for success in ways
    }

    @functools.cache
    def least_length(uncovered, count):
        # Successes that share no pattern each need one of their own.
        apart, rest = [], uncovered
        for success in order:
            if success & rest:
                apart.append(success)
                rest &= ~neighbors[success]

        if not apart or len(apart) > count:
            return math.inf if apart else 0

        return min(
            length + least_length(uncovered & ~gain, count - 1)
            for gain, length in useful(ways[apart[0]], uncovered)
        )

    count = next(n for n in itertools.count() if least_length(everything, n) < math.inf)
    return count, least_length(everything, count)


def check(text, options):
    """Returns whether the report called its set the smallest, and the greedy choice was dearer."""
    report = run(text, *options, "--list-merged")
    assert report.startswith(run(text, *options))
    if "No smaller set of them covers those towns." not in report:
        return False

    listed = report.split("\nMERGED PATTERNS\n")[1].splitlines()
    successes = successes_in(text)
    least = least_price(options_from(map(parse_clause, listed), successes), len(successes))
    assert reported_price(report) == least, f"{reported_price(report)} isn't {least}"
    return reported_price(run(text, *options, "--effort", "0")) != least


# Each is the towns, the conditions, the share of towns that go against the rules, and the options.
SHAPES = [
    (60, 7, 0.5, []),
    (60, 8, 0.5, [UNOBSERVED]),
    (60, 12, 0.05, [UNOBSERVED]),
    (60, 16, 0.05, [UNOBSERVED]),
    (120, 10, 0.05, [UNOBSERVED]),
    (200, 8, 0.1, []),
    (300, 8, 0.05, []),
    (800, 10, 0.005, [UNOBSERVED]),
    (1500, 10, 0.005, [UNOBSERVED]),
]

for towns, width, reversed_share, options in SHAPES:
    print(f"{towns} towns, {width} conditions", *options, flush=True)
    searched = [check(table(seed, towns, width, reversed_share), options) for seed in range(8)]
    assert any(searched), "no search both finished and beat the greedy choice"
